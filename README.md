# fairmeasure
A driver for a water kiosk with a pulse meter and a slow valve. SPEC.md says what it's for, and NOTES.md has its rules.
