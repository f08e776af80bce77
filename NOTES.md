# Notes

## Rules that must always hold
1. My apogee is declared only after my rocket has reached the launch altitude, and the filtered velocity has then been negative for N samples in a row. None of those is inside a transonic spike, and my raw altitude didn't rise across them.
2. My apogee's altitude is the highest filtered altitude before that confirmation.
3. Nothing that happens before liftoff is declared as my apogee, if its filtered altitude stays under a third of the highest among the rows that aren't noted `spike` or `mach lockout`.
4. Once my descent is confirmed, no later row noted `spike` or `mach lockout` moves my apogee or takes it away, however high it reads. But if my raw altitude is level at the confirmation, its next change is looked for among the other rows, so it can matter which rows are noted.
5. No flight of mine is saved from rows on both sides of a restart of the clock, as README.md defines one. A log whose readable rows are in time order, with or without repeated times, is never refused for its clock.
6. The same times and pressures give me the same spreadsheet, whatever the titles, units, separator and lines above the table, unless they're given as heights that start at 0.
7. If my log's first accepted height is 0, or the pad's reading is, each raw altitude up to 30 km is the log's own height, to within 0.02 m.
8. If my log was accepted, I can download its spreadsheet, also on a slow or busy machine. It has exactly one row for each accepted sample, in strictly increasing time order, and only the apogee's row is marked.
9. A time that I'm shown is never more than 0.005 s from the sample's own.
10. Only club members see flights, and no other member can remove mine, unless they're staff.

## Other rules
### The form
- The elevation is from -500 to 6,000 m, and the motor class is 1/8A, 1/4A, 1/2A or A to T, in either case. A flight with no date gets the day of its upload, in UTC.
- A column that's digits alone is a number, and leading zeros don't change it. A column has up to 100 characters, on one line and with no tab. The two must differ, and be both titles or both numbers.
- If several of the four fields for columns and units are bad, the first in README.md's order is named. Whether the columns go together is checked last.
- The page's form starts with the columns and units of the member's last upload that's still saved.
- The same log uploaded twice makes two flights, unless the requests share an `idempotency-key`. The repeat then gets 409 `already_done`. So does a different log under a key that its flier has used in the last day, and it isn't saved.

### Reading a log
- Titles are compared without regard to case in any alphabet, but accents count. In titles and sites, `i`, `I`, `İ` and `ı` are one letter, so a dot above an i is never an accent. If a title comes twice, the first counts.
- If the columns are the default ones, and the first line has them in plain ASCII between commas, it's read that way, so long as a row has numbers in both of those columns. That beats another separator, as in `time_s<tab>,<tab>pressure_pa`, and another spelling, as in `time_ſ,time_s,pressure_pa`.
- Every row is split as the header is, or as the first row is if the columns are numbers. It needs as many cells, and may have one more if that's empty. So a separator at the end of that line adds a cell that every row must have. A line of nothing but tabs is blank.
- A row is unreadable if it has a stray quote, the wrong number of cells, no number in one of its two columns, or over 1 MiB. It's out of range if its pressure isn't from 1 to 120,000 Pa.
- A row is out of order if its time isn't later than the last accepted one. So is a row whose time jumps ahead of the next row's, if that one would fit. Rows that repeat the last accepted time don't count as the next.
- Repeats of the last accepted time, rows that jump ahead, and rows that are unreadable or out of range neither count toward a restart of the clock nor start the count again. The message gives the line of the first row that was counted, at the first restart.
- Times and readings are converted before they're rounded or checked. An atm is 101,325 Pa, and a foot is 0.3048 m. A height stands for the standard atmosphere's pressure at the site's elevation plus that height, and is then treated like any pressure.
- Times are kept to a microsecond, and aren't shifted. Pressures are kept to a thousandth of a pascal. So a first height counts as 0 if it stands for the same pressure, which takes less than 0.2 mm.

### Finding the apogee
- The first readings, whose median is the pad's, are those of the log's first quarter second. A slow log's first three all count, if the third is within 25 Pa of either of the others. Altitudes follow the standard atmosphere from the site's elevation, with no correction for the day's temperature.
- A spike is large if a run of too-fast changes ever takes the pressure 100 Pa from where it began. It then also covers the half second on each side of every change in the run, whose time is that of the sample that it leads to. The first sample is flagged if the change to the second is too fast.
- The Mach lockout covers a sample with a filtered velocity of 200 m/s or more, and the 5 s after it, since a transonic error can be too slow to be flagged. A row in both a spike and the lockout is noted `spike`.
- Across a spike, the filter is given a straight line in place of the raw altitudes, which is level at either end of the log. An ejection charge that fires at apogee can cost about a meter that way.
- After a gap in the log, the filter starts again, from the average velocity across it. A gap is over 10 s, or else over four times the shortest step so far and over half a second. That half second grows with the altitude, to 1 s at 10 km and 5 s at 32 km.
- Altitudes and velocities are rounded to hundredths before the lockout is judged and apogee is declared.

### Saved flights and members
- A time that's halfway between hundredths is shown away from zero, and zero has no minus sign. The page always rounds, and a flight's JSON gives its times in full. That includes flights that are already saved.
- A spreadsheet that fails its check gets 500, and isn't sent in part. A client that reads nothing for a minute is cut off.
- A search for a site matches any part of its name, ignoring case as titles do. `from` and `to` include their own days.
- Staff admit every member, so there's no quota on a member's flights.
- Account 1 can have a stored token as well as `ADMIN_TOKEN`, and changing one doesn't end the other.
- A browser keeps its token in a cookie for 30 days. Signing out removes the cookie, and only a new token ends the old one.
