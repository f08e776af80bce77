# Notes

## Open questions
- **Should a descent count on the pad?** Noise alone gives N negative velocities in a row while the rocket waits, and the spec's rule would then put apogee at ground level. So the count only starts after the filtered altitude has reached a launch height, which is 10 m unless it's configured.
- **Does a spike pause a count or end it?** It ends it, since the N samples have to be consecutive.
- **How far does a spike reach?** Pressure hardly changes at the top of a spike, though that's where the reading is most wrong. So a large spike also covers the half second on each side of its too-fast changes.
- **What about a transonic error that's too slow to be flagged?** In simulated flights, one put the apogee of a 3,000 m flight at 400 m. So no descent counts within 5 s of a filtered velocity of 200 m/s or more. This "Mach lockout" can only delay a confirmation.
- **What are N and the pressure limit?** The spec gives no values. They're the server's settings, 10 samples and 5,000 Pa/s by default, and a flier can't choose them.
- **What does a log look like?** The spec names no altimeter, so it's CSV with times in seconds and pressures in pascals.
- **Is there one club or many?** One server is one club, and each of its members sees every flight.

## Rules that must always hold
1. My apogee is declared only after the filtered velocity has been negative for N samples in a row, and never while my rocket is still on the pad.
2. My apogee's altitude is the highest filtered altitude before that confirmation.
3. A sample inside a transonic spike never starts or extends a descent count.
4. My spreadsheet has exactly one row for each accepted sample, in strictly increasing time order, and only the apogee's row is marked.
5. Only club members see flights, and no other member can remove mine, unless they're staff.
