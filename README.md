# Rocket apogee reconstruction

An HTTP service for one rocketry club, with its data in Postgres. A flier uploads a barometric altimeter's log. The service turns its pressures or heights into altitudes above the pad, smooths them with a Kalman filter, and declares apogee after a confirmed descent, ignoring transonic spikes. Members search the club's flights, and download each as a spreadsheet.

## Running it
With Postgres 14 or later installed, this builds the service and serves it on a development database:

    export ADMIN_TOKEN=$(openssl rand -hex 16)
    stet run

In another shell that has the same ADMIN_TOKEN, add a member, and then use their token:

    curl 127.0.0.1:8080/accounts --json '{"name": "ann", "role": "member"}' -H "Authorization: Bearer $ADMIN_TOKEN"
    TOKEN=$(curl -s -X POST 127.0.0.1:8080/accounts/2/token -H "Authorization: Bearer $ADMIN_TOKEN" | cut -d'"' -f4)

    curl 127.0.0.1:8080/flights -H "Authorization: Bearer $TOKEN" -F log=@examples/flight.csv \
      -F motor_class=J -F elevation_m=1190 -F site='Black Rock' -F flown_on=2026-09-19
    curl '127.0.0.1:8080/flights?motor_class=J&site=rock&from=2026-01-01' -H "Authorization: Bearer $TOKEN"
    curl 127.0.0.1:8080/flights/1/sheet -H "Authorization: Bearer $TOKEN"

This uploads an altimeter's own file, which has heights in feet below a summary:

    curl 127.0.0.1:8080/flights -H "Authorization: Bearer $TOKEN" -F log=@examples/heights.txt \
      -F motor_class=G -F elevation_m=1190 -F time_column=Time -F reading_column=Altitude -F reading_unit=ft

Or open http://127.0.0.1:8080/ and sign in with the token, for forms that do the same.

| Route | What it does |
|-|-|
| `POST /flights` | Takes a multipart form with `log`, `motor_class` and `elevation_m`, and optionally `site`, `flown_on` and the four fields below |
| `GET /flights` | Searches by `motor_class`, `site`, `date`, `from` and `to`, newest first. Pass a page's `next` as `after` |
| `GET /flights/:id` | Shows a flight's apogee, the first rows that were skipped, and the columns, units and settings that were used |
| `GET /flights/:id/sheet` | Downloads CSV with the time, raw altitude, filtered altitude and velocity. One row says `APOGEE`, and a note shows spikes and the confirmation |
| `DELETE /flights/:id` | Deletes your own flight, or anyone's if you're staff |
| `POST /accounts` | For staff: adds a `member` or `staff` |
| `POST /accounts/:id/token` | For staff: gives an account a token, and ends its last one. Only changing the setting ends `ADMIN_TOKEN` |

A log is a table of times and of pressures or heights. Four fields say which columns to read, and their units. One that's missing or blank has its default, and case and surrounding spaces don't matter.

| Field | Values | Default |
|-|-|-|
| `time_column` | A title, or a number from 1 | `time_s` |
| `time_unit` | `s`, `ms`, `us` | `s` |
| `reading_column` | A title, or a number from 1 | `pressure_pa` |
| `reading_unit` | `Pa`, `hPa`, `mbar`, `kPa`, `atm`, `m`, `ft` | `Pa` |

Digits alone are a number, and a title is one line of up to 100 characters. The columns must differ, and be both titles or both numbers. A bad value gets 400, naming its field. Each flight's JSON shows all four, and the page's form starts with those of your last upload that's still saved.
- With titles, the header is the first line that has both, when split at tabs, or else semicolons, or else commas. Every row is split that way. If a title comes twice, the first counts. NOTES.md has one exception, which keeps older logs' flights the same.
- With numbers, there's no header. The first row is the first line with a number in both of those cells, split likewise, and it sets how many cells a row has. So a summary line with numbers there is taken for it, and has to be removed. Use numbers if a title isn't in UTF-8, or the header has a stray quote.
- Other columns, blank lines and lines that begin with `#` are ignored. If none of the first 1,000 other lines will do, the upload gets 422 `no_header`. Lines above the table aren't rows, but reported line numbers count every line.
- A row may have one cell too many, if its last is empty.
- With semicolons, a decimal point may be a comma. **Thousands separators aren't supported,** so remove them first: between semicolons, `1,804` and `1.804` are both read as less than 2.
- Times and readings are converted before they're rounded or checked. An atm is 101,325 Pa, and a foot is 0.3048 m. Replies and spreadsheets are always in seconds and meters.
- A height is above the pad, and not above sea level. It stands for the standard atmosphere's pressure at the site's elevation plus that height, and is then treated like any pressure. If the pad's reading is over 30 m from 0, the upload gets 422 `wrong_pad_height`, even if the first height is 0.

A log has to start on the pad, and may have 500,000 rows and 32 MiB. If its first accepted height is 0, every altitude is measured from that reading, so the log keeps its own heights. In any other log, they're measured from the pad's reading, which is the median of the first few. One bad reading among three or more on the pad is outvoted, but two can shift the whole flight. **A log of pressures that starts at liftoff can read a few meters low,** since some of those readings are from the air.

**A slow log whose first readings disagree is refused,** with 422 `unclear_pad`, since it can't show which is right. That's when its first two accepted readings are over 100 Pa apart, and its third is both over a quarter second after the first and over 25 Pa from each of them. Heights go by the pressures that they stand for, but a log whose first accepted height is 0 is never refused for this. Upload a log with more rows on the pad. The rule has limits:
- A good slow log with only one row on the pad may be refused too. Adding a copy of that row above it, with an earlier time, gets it accepted.
- With only two rows on the pad, a reading that's wrong by up to 100 Pa can still shift the flight, by about 8 m. So can a worse one that's within 25 Pa of the third, by the third's height.

One corrupt time that jumps ahead is skipped, but two in a row are accepted. After times of 1, 2, 9998 and 9999, the rows at 3, 4 and 5 are skipped instead, which can cost the flight its apogee. The reply counts the skipped rows, and lists the first 20. If that happens, remove the corrupt rows, which come just before the first of those, and upload the log again.

**A log whose clock restarts is refused,** with 422 `clock_restarted`, since it can't show which run you meant. The clock has restarted if, between one accepted row and the next, ten or more rows have a time earlier than the first of those two. Repeats of that time, rows that jump ahead, and rows that are unreadable or out of range neither count nor start the count again. The message gives the line of the first row that was counted, at the first such place. Keep only the header and the run with your flight, and upload the log again. The rule has limits:
- Two runs that overlap by fewer than ten such rows can still be joined. If the reply lists `out_of_order` rows, look at the log there, and keep only your flight's run.
- A block of rows that was written twice can get a log refused. So can ten corrupt times that go back, or two that jump ahead to a time that the log then passes. Remove the copy or the corrupt rows, which start at the message's line or end just before it.
- If no row is accepted afterwards, nothing was joined, so the log isn't refused. That covers the times of 9998 and 9999 above. A later run that never passes the first one's last time is skipped, and the flight is made from the first run. If you meant the later one, remove the first.
- A flight that's already saved isn't checked again. To check one, upload its log again.

**Times are shown in hundredths of a second,** in the spreadsheet's `time_s` and on the page, as in `550.01 m at 11.00 s`. That includes flights that are already saved. A time that's exactly halfway goes away from zero, so 0.005 is `0.01` and -0.095 is `-0.10`, and one that rounds to zero is `0.00`. Logs are still read, filtered and saved to a microsecond, and a flight's JSON gives its times in full.

A spreadsheet's times have to strictly increase, so **rows that would be rounded to the same time keep their own,** with two to six decimals. Samples at 10.903, 10.996, 11 and 11.004 s are written as `10.90`, `10.996`, `11.00` and `11.004`. That can only happen to samples that are under 0.01 s apart, so expect it throughout a log with 200 or more a second. The page always rounds. If an entry needs two decimals on every row, upload a copy of the log whose rows are at least 0.01 s apart. Its apogee may differ a little.

A flight of any length can be downloaded. Downloads take turns at the database, and each may take 30 minutes. A spreadsheet stays in memory until its client has read it, which is about 13 MB for 500,000 rows. If unread ones fill a quarter of the server's memory, further downloads get 503 until there's room. There's no limit for each member, so one member's stalled downloads can do that: ten of the longest flight are enough on a server with 512 MB. Try again after a minute, since a client that reads nothing for that long is cut off. If it keeps happening, give the server more memory, or end that member's token.

| Setting | Default | Meaning |
|-|-|-|
| `DESCENT_SAMPLES` | 10 | N, the descending samples in a row that confirm apogee |
| `MAX_PRESSURE_RATE` | 5000 | A faster change, in Pa/s, is a spike |
| `LAUNCH_ALTITUDE` | 10 | No descent counts until the filtered altitude has reached this many meters |
| `ADMIN_TOKEN` | | The first staff account's token, of at least 16 bytes |
| `DATABASE_URL`, `HOST`, `PORT`, `HOSTS` | | The database, where to listen, and the names to answer to |

Account 1 can be given a stored token as well. That doesn't end `ADMIN_TOKEN`, and changing the setting doesn't end the stored one. So if `ADMIN_TOKEN` leaks, change it, and also give a new token to account 1 and to any account that you don't recognize. No route lists the accounts, but their ids count up from 1.

## Which rise is the flight
A row of the spreadsheet is *trusted* unless it's noted `spike` or `mach lockout`. **No descent counts until the filtered altitude has reached both the launch altitude and a third of the highest filtered altitude among the trusted rows.** If no row is trusted, there's no apogee. To check an apogee from its spreadsheet:
1. Find the first row, trusted or not, whose `filtered_altitude_m` is at least the launch altitude, and at least a third of the highest trusted row's.
2. After it, find the first N rows in a row that are trusted, have a negative velocity, and agree with the raw altitudes. The last of them confirms the descent. To see whether they agree:
   - Take the `raw_altitude_m` of the first of the N. From the last of them onward, find the first trusted row whose raw altitude differs from that.
   - If it's higher, they don't, so try the N that end one row later. If it's lower, or there's none, they do. So a coarse sensor that reads level at the top keeps its apogee.
3. The apogee is the highest row before that one, trusted or not, or the earliest of those that tie.

A log can't always show which rise was the flight, so the rule has limits:
- The velocity can still read negative in a climb, as after a spike, after burnout in a rocket with a lot of drag, or while a logger repeats a reading. The raw altitudes only keep those rows from confirming a descent.
- Noise can still pass for a fall. If the velocity reads negative in a climb, and noise puts the last of the N rows below the first, the apogee comes early. Be wary of one that's below `highest_altitude_m`.
- A gust, a bad reading or a walk uphill before liftoff is ignored if its filtered altitude stays under a third of the highest trusted row's, or under the launch altitude. A higher one can be taken for the flight.
- If the log ends on the way up, only the trusted part of the climb counts, and a fast climb may have none. Then even a 25 m gust on the pad can be the apogee. Be wary of an apogee that's far below `highest_altitude_m`, and delete such a flight, since its log doesn't hold the real one.
- A bump after the confirmed descent doesn't move the apogee, unless it has a trusted row that's over three times as high as the rocket had been before those N rows. Then the earlier rise is taken for a disturbance.
- A sensor fault after the confirmed descent is ignored, however high it reads, while its rows are noted. If the raw altitude is level at the confirmation, though, those notes can hide its next fall, and a rise after them puts the confirmation off. A fault that outlasts those notes, or comes before the confirmation, can still be taken for the flight. A large spike's notes start half a second early, so one that close behind the confirmation counts as coming before it.
- A noted row can be the apogee. A sensor that sticks at 30,000 Pa for 2 s before the confirmation, even on the pad, can give a 550 m flight over 11,000 m. If the `APOGEE` row is noted, look at the raw altitudes around it. Remove any faulty rows from the log, and upload it again. If they covered the top, the apogee will be a little low.
- A spike ends half a second after its last too-fast change at the latest, and a pressure error that changes more slowly than the limit isn't one. Near the top, that can add to the apogee: a 400 Pa drop at ejection that fades over a second can add 20 to 30 m. If the raw altitude jumps there and sinks back, remove those rows, and upload the log again.
- The pressure limit makes no allowance for noise. At 1,000 samples a second it's 5 Pa a sample, so 10 Pa of noise flags most rows, and the flight often gets no apogee. Upload every tenth row instead, or raise `MAX_PRESSURE_RATE`, which applies to the whole club.

A saved flight keeps the apogee that it was given, so upload its log again to have an older one judged by this rule. NOTES.md has the finer rules.

## What's proved, and what's tested
### Proved
The proofs are about the answers that are given. None says that a request finishes within its limits of time and memory.

Reading a log, where a row is *readable* if it has the table's cells, with a time and a pressure in range:
- The table starts at the first line that has both titles, or a number in both chosen columns, among the first 1,000. If a title comes twice, the first counts. A log whose first line has the two default titles between commas keeps that header, if a row has numbers under it.
- Once the table is found, a log is refused, and each row is kept or skipped, exactly by the rules above and in NOTES.md.
- A log is never accepted if its clock restarts by the ten-row rule above. One whose readable rows never go back in time is never refused for its clock, even if times repeat.
- If a table is within the row limit, and has at least two readable rows, each later than the last, all of those are kept. In any log that's accepted, a readable row is kept if it's later than all of those before it, and no later than the next.
- After that, a log is refused only for its first readings: if their median is over 15% from the standard pressure for the elevation or, in a log of heights, over 30 m from 0, or else if they disagree by the rule for `unclear_pad`.
- A log whose first accepted height is 0 never gets `unclear_pad`, and that reading is taken for the pad. In any other, the median is, and if there are three or more samples, no one reading puts it over 100 Pa beyond all of the other first readings. It isn't proved that the rocket was really on the pad then. Telling that a height is 0, and measuring the altitudes from the pad, are only tested.
- Only tested: which separator is tried first, which spellings are the same title, which column a number names, and splitting a row that has quotes or isn't plain ASCII. So are turning a cell into a number, converting its unit, the standard atmosphere, and a refusal's status, message and line.

Reconstructing a flight, which has a *point* of altitudes and velocity for each row of its spreadsheet:
- There's exactly one point for each accepted sample, and their times strictly increase.
- A sample is in a spike exactly when its pressure changed faster than the limit, or it's within half a second of a run of such changes that moves the pressure by 100 Pa. The first sample is judged with the second.
- Outside a spike, the filter is given each raw altitude as it is. For a spike, a straight line is drawn between the samples on either side. That the filter is given that line, and that a spike at either end of the log is held level, is only tested.
- A sample is in the Mach lockout exactly when the filtered velocity was 200 m/s or more then, or in the 5 s before.
- The descent is confirmed by the first N samples in a row that are trusted, have a negative filtered velocity, agree with the raw altitudes as step 2 says, and come after the filtered altitude has reached both the launch altitude and a third of the highest trusted one. Without such samples, there's no apogee.
- The last of the N never has a higher raw altitude than the first.
- N descending samples after that height always give an apogee, if the raw altitudes agree, no too-fast change is within half a second of them, and no velocity of 200 m/s is in the 5 s before.
- The apogee is the highest filtered altitude before that confirmation. It's never below the launch altitude or a third of the highest trusted altitude, so nothing on the pad that stays under either is taken for it.
- Untrusted points after the confirmation don't move the apogee or take it away, however high they are, if the other points stay the same. A real sensor fault changes other points too, from half a second before it until the filter settles. That a short fault under the chute is harmless is only tested.
- **It isn't proved that the apogee is the real top of the flight.** These rules take the filter's numbers as they come, and those are only tested. The filtered velocity can be negative while a rocket is still climbing, and noise can pass for a fall, so compare the apogee with `highest_altitude_m`.

Saving it, and writing its spreadsheet:
- The apogee, the confirmation and the points that are sent to the database are those that were found in the uploaded log. The columns and units that are sent are those that it was read in.
- A spreadsheet is its header and then one row for each point, in order, with exactly that point's altitudes and velocity.
- A row's time is rounded to the nearest hundredth, with ties away from zero, unless a neighbor's would round to the same. Then it isn't rounded. Either way, the times strictly increase, and each is within 0.005 s of its sample's.
- Only the apogee's row is marked. The notes `spike`, `mach lockout` and `descent confirmed` are on exactly the rows that they describe. A row in both a spike and the lockout says `spike`.
- The three steps above lead to the marked row. If they find no descent, no row is marked.
- These assume that the database gives back what it was sent, and that the CSV library writes what it's given. That's only tested, and partly checked at run time, as below. Dropping the trailing zeros from an unrounded time, and rounding the time on the page, are only tested.

Who may do what, on every route, including any that's added later:
- Each needs a signed-in caller, apart from signing in, signing out and `/healthz`. The `/accounts` routes need staff, and a member's role doesn't count as that.
- Apart from looking up a token, only functions that take a signed-in caller read or write the club's tables. The compiler checks that, against the lists in src/main.stet.
- A deletion removes no flight but the one that was asked for, and only if it's the caller's own or they're staff.
- A stored token signs its holder in as the account that was found for it, with that account's role.
- Only tested: that a wrong token doesn't pass for `ADMIN_TOKEN`, and that a stored token finds the right account. So are the server library's jobs of checking the caller before a route runs, and keeping a member's changes to their own flights.

### Checked at run time
- A download fails unless the points that it read are in strictly increasing time order, are as many as were accepted, and include the apogee's time and altitude.
- The database refuses two points of a flight with the same time, and an apogee that lacks its altitude, time or confirmation.
- An upload fails, and saves nothing, unless the filter's numbers stay finite.

### Only tested
- That the altitudes and velocities are right. Simulated flights from 23 m to 32 km, with 3 Pa of noise, spikes and ejection charges of a tenth of a second, get their apogee to within 1.5 m plus 0.1%. So do those with gaps in the log that end a second before apogee, at 20 and 200 samples a second. Flights after bad readings, gusts and walks uphill or downhill get theirs to within 1 m. No real altimeter's log has been tried.
- That no descent is confirmed on the way up in a log with no noise, whether its barometer is slow, its rocket has a lot of drag, or a charge leaks into its bay.
- That the same times and pressures give the same samples in every unit, ties included, and with each separator and any lines above the table.
- That a log whose first height is 0 has its own heights as its raw altitudes, to within 0.02 m, up to 30 km above any site.
- That a log with the usual header keeps the rows that it had before there were columns and units, and that older flights show the defaults.
- That a byte that isn't text makes a time or a pressure unreadable. Every such byte is tried at each place in both.
- That one bad reading among a log's first three on the pad doesn't shift its altitudes. With only two rows there, it gets the log refused or shifts it by under 9 m, unless it matches the third.
- That a sensor fault's high rows are all noted. That's tried with a sensor that sticks at any pressure for up to 3 s.
- That a flight of 500,000 rows downloads whole: eight at a time from the built server, and with a 25th of the CPU time in a simulation.
- That a stranger can't tell that a flight exists, even from a refusal, and that a member can delete their own.
- The form's other fields, the values that it starts with, the settings, the saved count and list of skipped rows, and that a retried upload is saved once.
- That `i`, `I`, `İ` and `ı` are one letter in sites and titles, also for older flights, and that other accents count.
- Searching, showing a flight with its times in full, and the page.
