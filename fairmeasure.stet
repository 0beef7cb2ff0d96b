// A driver for a water kiosk with a pulse meter and a slow valve.

pub module

import ./calibration
import ./curve
import ./units

pub type Period = units.Period
pub type PulseVolume = units.PulseVolume
pub type Curve = curve.Curve
pub type TestFill = calibration.TestFill
pub type CalibrationError = calibration.CalibrationError

// Makes a curve from test fills, in any order. Fills at about the same rate are averaged.
pub fn calibrate(fills: [TestFill]) -> Curve fails CalibrationError { calibration.calibrate(fills) }
