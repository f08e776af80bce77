# Notes

## Rules that must always hold
1. My apogee is declared only after my rocket has reached the launch altitude, and the filtered velocity has then been negative for N samples in a row. None of those is inside a transonic spike, and my raw altitude didn't rise across them.
2. My apogee's altitude is the highest filtered altitude before that confirmation.
3. Nothing that happens before liftoff is declared as my apogee, if its filtered altitude stays under a third of the highest among the rows that aren't noted `spike` or `mach lockout`.
4. Once my descent is confirmed, no later row noted `spike` or `mach lockout` moves my apogee or takes it away, however high it reads. But if my raw altitude is level at the confirmation, its next change is looked for among the other rows, so it can matter which rows are noted.
5. No flight of mine is saved from rows on both sides of a restart of the clock, as README.md defines one. A log whose readable rows are in time order, with or without repeated times, is never refused for its clock.
6. The same times and pressures give me the same spreadsheet, whatever the titles, units, separator and lines above the table, unless they're given as heights that start at 0.
7. If my log's first accepted height is 0, or the pad's reading is, each raw altitude up to 30 km is the log's own height, to within 0.02 m.
8. If my log was accepted, I can download its spreadsheet, also on a slow or busy machine. It has exactly one row for each accepted sample, in strictly increasing time order, and only the apogee's row is marked.
9. A time that I'm shown is never more than 0.005 s from the sample's own.
10. Only club members see flights, and no other member can remove mine, unless they're staff.

## Other rules
- If several of the four fields for columns and units are bad, the first in README.md's order is named. Whether the columns go together is checked last. Leading zeros don't change a column's number, one of over 100 digits gets 400, and a title can't have a tab.
- Titles are compared without regard to case in any alphabet, but accents count. In titles and sites, `i`, `I`, `İ` and `ı` are one letter, so a dot above an i is never an accent. If the first line has the default titles in plain ASCII, between commas, those win over any other spelling of them.
- A first line such as `time_s<tab>,<tab>pressure_pa` has both default titles at tabs and at commas. Commas win there, if any row has numbers in both cells that way.
- A separator at the end of the header, or of the first row if the columns are numbers, adds a cell that every row must then have. A line of nothing but tabs is blank.
- A row is skipped if it can't be read, as when it has a stray quote, too few cells, or too many apart from one empty one at its end. It's also skipped if it's over 1 MiB, its pressure isn't from 1 to 120,000 Pa, or its time isn't later than the last accepted one. So is a row whose time jumps ahead of the next row's, if that one would fit. Rows that repeat the last accepted time don't count as the next. The first 20 are listed, by line.
- Times are kept to a microsecond, and aren't shifted. Pressures are kept to a thousandth of a pascal, including those that heights stand for. So a first height counts as 0 if it stands for the same pressure, which takes less than 0.2 mm. Altitudes and velocities are rounded to hundredths before the lockout is judged and apogee is declared.
- The spreadsheet and the page show times with two decimals, also for flights that are already saved. A tie goes away from zero, and zero has no minus sign. A row that would get the same time as the row before or after it has its own time instead, with two to six decimals. The page always rounds.
- The pad's reading is the median of the log's first quarter second. A slow log's first three readings all count, if the third is within 25 Pa of either of the others. Altitudes follow the standard atmosphere from the site's elevation, with no correction for the day's temperature.
- A log is refused if it has fewer than two accepted samples, or if its pad's pressure is over 15% from the standard for the elevation, as it is in the wrong units. For heights, the test is instead whether the pad's reading is over 30 m from 0.
- If a log could be refused for several reasons, the first of these is given: its header, too many rows, a restart of its clock, its pad's pressure or height, and first readings that disagree. A log with only two accepted samples never gets `unclear_pad`.
- A spike is large if a run of too-fast changes ever takes the pressure 100 Pa from where it began. It then also covers the half second on each side of every change in the run, whose time is that of the sample that it leads to. The first sample is flagged if the change to the second is too fast.
- A spike ends a descent count, and doesn't just pause it.
- The Mach lockout covers the 5 s after a filtered velocity of 200 m/s or more, since a transonic error can be too slow to be flagged. No descent counts in it.
- Across a spike, the filter is given a straight line in place of the raw altitudes. An ejection charge that fires at apogee can cost about a meter that way.
- After a gap in the log, the filter starts again, from the average velocity across it. A gap is over 10 s, or else over four times the shortest step so far and over half a second. That half second grows with the altitude, to 1 s at 10 km and 5 s at 32 km.
- "Before that confirmation" leaves out the Nth sample itself. If altitudes tie, the earliest is the apogee.
- A flight with no confirmed descent is kept, with no apogee and no marked row.
- A spreadsheet whose saved points no longer match its flight gets 500, and isn't sent in part.
- Each flight also shows the highest filtered altitude in its whole log, so that a reviewer can see a later climb, such as a second stage's.
- The settings are the server's, and a flier can't choose them. Changing one doesn't change flights that are already saved.
- The elevation is from -500 to 6,000 m, and the motor class is 1/8A, 1/4A, 1/2A or A to T, in either case. A flight with no date gets the day of its upload, in UTC.
- A search for a site matches any part of its name, ignoring case as titles do. `from` and `to` include their own days.
- The same log uploaded twice makes two flights, unless the requests share an `idempotency-key`. The repeat then gets 409 `already_done`. So does a different log under a key that its flier has used in the last day, and it isn't saved.
- Staff admit every member, so there's no quota on a member's flights.
- A browser keeps its token in a cookie for 30 days. Signing out removes the cookie, and only a new token ends the old one.
