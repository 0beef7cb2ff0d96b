// A driver for a water kiosk with a pulse meter and a slow valve.

pub module

import ./curve
import ./units

pub type Period = units.Period

pub type PulseVolume = units.PulseVolume

pub type Curve = curve.Curve
