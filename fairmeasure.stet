// A driver for a water kiosk with a pulse meter and a slow valve.

pub module
