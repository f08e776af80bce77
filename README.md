# Rocket apogee reconstruction

This service tells a rocketry club how high each flight went, and when the rocket turned over. A flier uploads the log from a barometric altimeter. The service turns it into altitudes above the pad, smooths them with a Kalman filter, and declares apogee once the descent is confirmed, ignoring transonic pressure spikes. Members search the club's flights, and download each as a spreadsheet for contest entries and safety reviews.

## Your first flight
With Stet and Postgres 14 or later installed, this starts the service on a development database:

    export ADMIN_TOKEN=$(openssl rand -hex 16)
    echo $ADMIN_TOKEN
    stet run

In another shell, set `ADMIN_TOKEN` to the value that was printed. Then add a member, and get their token:

    curl 127.0.0.1:8080/accounts --json '{"name": "ann", "role": "member"}' -H "Authorization: Bearer $ADMIN_TOKEN"
    TOKEN=$(curl -s -X POST 127.0.0.1:8080/accounts/2/token -H "Authorization: Bearer $ADMIN_TOKEN" | cut -d'"' -f4)

Upload a log, and download its spreadsheet:

    curl 127.0.0.1:8080/flights -H "Authorization: Bearer $TOKEN" -F log=@examples/flight.csv \
      -F motor_class=J -F elevation_m=1190 -F site='Black Rock' -F flown_on=2026-09-19
    curl 127.0.0.1:8080/flights/1/sheet -H "Authorization: Bearer $TOKEN" -o flight-1.csv

The reply gives an apogee of **2,290.90 m at 19.00 s.** The spreadsheet has a row for each accepted sample, including these:

    time_s,raw_altitude_m,filtered_altitude_m,velocity_m_per_s,apogee,note
    19.00,2291.30,2290.90,-0.08,APOGEE,
    19.90,2286.74,2286.78,-8.54,,descent confirmed

You can also open http://127.0.0.1:8080/ and sign in with the token, for forms that do the same.

## Routes and settings
| Route | What it does |
|-|-|
| `POST /flights` | Takes a multipart form with `log`, `motor_class` and `elevation_m`, and optionally `site`, `flown_on` and the log's columns and units |
| `GET /flights` | Searches by `motor_class`, `site`, `date`, `from` and `to`, newest first. Pass a page's `next` as `after` |
| `GET /flights/:id` | Shows a flight's apogee, its whole log's `highest_altitude_m`, its skipped rows, and the columns, units and settings that were used |
| `GET /flights/:id/sheet` | Downloads the spreadsheet as CSV |
| `DELETE /flights/:id` | Deletes your own flight, or anyone's if you're staff |
| `POST /accounts` | Lets staff add a `member` or `staff` |
| `POST /accounts/:id/token` | Lets staff give an account a token, which ends its last one |

The settings are environment variables, and apply to the whole club.

| Setting | Default | Meaning |
|-|-|-|
| `DESCENT_SAMPLES` | 10 | N, the descending samples in a row that confirm apogee |
| `MAX_PRESSURE_RATE` | 5000 | A faster change, in Pa/s, is a spike |
| `LAUNCH_ALTITUDE` | 10 | No descent counts until the filtered altitude has reached this many meters |
| `ADMIN_TOKEN` | | The first staff account's token, of at least 16 bytes |
| `DATABASE_URL`, `HOST`, `PORT`, `HOSTS` | | The database, where to listen, and the names to answer to |

## The logs that it reads
A log is a table of times and of pressures or heights, and it has to start on the pad. Four fields say which columns to read. A blank one has its default, and case and surrounding spaces don't matter.

| Field | Values | Default |
|-|-|-|
| `time_column` | A title, or a number from 1 | `time_s` |
| `time_unit` | `s`, `ms`, `us` | `s` |
| `reading_column` | A title, or a number from 1 | `pressure_pa` |
| `reading_unit` | `Pa`, `hPa`, `mbar`, `kPa`, `atm`, `m`, `ft` | `Pa` |

This uploads a file that has heights in feet below a summary, and gives 549.93 m at 10.90 s:

    curl 127.0.0.1:8080/flights -H "Authorization: Bearer $TOKEN" -F log=@examples/heights.txt \
      -F motor_class=G -F elevation_m=1190 -F time_column=Time -F reading_column=Altitude -F reading_unit=ft

- With titles, the header is the first line that has both. With numbers, the table starts at the first line that has a number in both of those cells.
- Cells are separated by tabs, semicolons or commas, which are tried in that order. With semicolons, a decimal point may be a comma.
- Lines above the table, other columns, blank lines and lines that begin with `#` are ignored.
- A row that's unreadable, out of range or out of time order is skipped. The reply counts those, and lists the first 20 by their lines in the file.
- Altitudes are measured from the pad's reading, which is the median of the first few. But if the first accepted height is 0, the log keeps its own heights.

Replies and spreadsheets are always in seconds and meters. NOTES.md has the finer rules.

## Checking an apogee
A row of the spreadsheet is *trusted* unless it's noted `spike` or `mach lockout`. These three steps lead to the row that's marked `APOGEE`:
1. Find the first row, trusted or not, whose `filtered_altitude_m` is at least the launch altitude, and at least a third of the highest trusted row's.
2. After it, find the first N rows in a row that are trusted, have a negative velocity, and agree with the raw altitudes. The last of them confirms the descent. To see whether they agree:
   - Take the `raw_altitude_m` of the first of the N. From the last of them onward, find the first trusted row whose raw altitude differs from that.
   - If it's higher, they don't, so try the N that end one row later. If it's lower, or there's none, they do.
3. The apogee is the highest row before that one, trusted or not, or the earliest of those that tie.

If the steps find no descent, the flight is kept with no apogee. A saved flight is never judged again, so upload an older one's log again to have it checked by today's rules.

## Refusals
A refused upload saves nothing. A bad field gets 400, which names it, and an upload of over 32 MiB gets 413. Otherwise a log gets the first of these that applies.

| Refusal | Why | What to do |
|-|-|-|
| 422 `no_header` | The table isn't in the first 1,000 lines, not counting blank ones and comments. | Check the columns' titles, or give their numbers. |
| 413 `too_many_rows` | The table has over 500,000 rows. | Remove most of the wait on the pad. |
| 422 `clock_restarted` | Between one accepted row and the next, ten or more rows are earlier than the first of the two. | Keep only your flight's run. If the cause is corrupt times or rows that were written twice, remove those. They start at the message's line, or end just before it. |
| 422 `too_few_samples` | Fewer than two rows were accepted. | Check the columns and units. |
| 422 `wrong_pad_height` | In a log of heights, the pad's reading is over 30 m from 0, even if the first height is 0. | Give heights above the pad, and not above sea level. |
| 422 `wrong_pad_pressure` | The pad's reading is over 15% from the standard pressure for the elevation. | Check the unit and the elevation. |
| 422 `unclear_pad` | The first two accepted readings are over 100 Pa apart, and the third is both over a quarter second after the first and over 25 Pa from each. A log whose first accepted height is 0 never gets this. | Upload a log with more rows on the pad. If it has only one, add a copy of that row above it, with an earlier time. |

## Limits
### The file
- The 32 MiB is for the whole upload, so the log has to be a little smaller. Leave a few kilobytes for the rest of the form.
- UTF-16, and lines that end in a carriage return alone, aren't read, and get `no_header`. Save the log as UTF-8, with line feeds.
- Thousands separators aren't supported, so remove them. Between semicolons, `1,804` and `1.804` are both read as less than 2.
- A title that isn't in UTF-8, or a header with a stray quote, can't be matched. Give the columns' numbers instead, and remove any summary line that has numbers in both.
- Two corrupt times in a row that jump ahead are accepted, and the good rows after them are skipped, which can cost the flight its apogee. Remove the two, which come just before the skipped rows.
- Two runs that overlap by fewer than ten rows can be joined, and a later run that never passes the first one's last time is skipped. If the reply lists `out_of_order` rows, look there, and keep only your flight's run.

### An apogee that's too low, or missing
- **A log with no rows across the top, a sensor at its lowest pressure, or a log that starts in flight gives a low apogee, with no warning.** Look in the spreadsheet for a jump in time, a flat top, or a climb from the first row. Such a log doesn't hold the answer, so use another altimeter's.
- A log of pressures that starts at liftoff can read a few meters low. Keep some rows from the pad.
- A log that ends before its raw altitude falls can get no apogee. Upload one that runs on into the descent.
- If a log ends on the way up, even a 25 m gust on the pad can be its apogee. That's far below `highest_altitude_m`, and you should delete the flight.
- The velocity can read negative in a climb, as after a spike or burnout. If noise then passes for a fall, the apogee comes early. Be wary of one that's below `highest_altitude_m`.
- At 1,000 samples a second, 10 Pa of noise flags most rows as spikes, and the flight often gets no apogee. Upload every tenth row, or have the club raise `MAX_PRESSURE_RATE`.

### Bad readings
In each of these cases, look at the raw altitudes, remove the faulty rows, and upload the log again. If they covered the top, the apogee will be a little low.
- **One bad reading that's under the rate limit can be the apogee.** At two rows a second, one that's 2,000 Pa low can give a 550 m flight 689 m.
- A noted row can be the apogee too. A sensor that sticks at 30,000 Pa for 2 s before the confirmation, even on the pad, can give that flight over 11,000 m.
- A 400 Pa drop at ejection that fades over a second can add 20 to 30 m.
- A gust or a walk uphill before liftoff can be taken for the flight, if it reaches the height in step 1. So can a bump after the confirmation, if it has a trusted row that's over three times as high as the rocket had been.
- A fault after the confirmation is only ignored while its rows are noted. A large spike's notes start half a second early, so they can cover the confirmation. If the raw altitude is level there, they can also hide its next fall, and put the confirmation off.
- Two bad readings on the pad can shift the whole flight. With only two rows there, so can one: by about 8 m if it's wrong by up to 100 Pa, or by the third row's height if it's within 25 Pa of that row.

### Spreadsheets and tokens
- Times are shown in hundredths of a second, but rows that would be rounded to the same time keep their own, with up to six decimals. If an entry needs two decimals throughout, upload a copy whose rows are at least 0.01 s apart. Its apogee may differ a little.
- Downloads take turns, and each may take 30 minutes. If unread ones fill a quarter of the server's memory, at about 13 MB for 500,000 rows, others get 503. Try again after a minute. One member can cause that, so if it keeps happening, ask staff to end their token or add memory.
- Only changing the setting ends `ADMIN_TOKEN`. If it leaks, change it, and give a new token to account 1 and to any account that you don't recognize. No route lists the accounts, but their ids count up from 1.

## What's proved, and what's tested
### Proved
The proofs are about the answers that are given, and not about the time or memory that a request takes.

Reading a log:
- The table starts at the first line that has both titles, or a number in both chosen columns, among the first 1,000. If a title comes twice, the first counts. A first line with the default titles in plain ASCII, between commas, is read that way if a row has numbers under them.
- Once the table is found, a log is refused, and each row is kept or skipped, exactly by the rules above and in NOTES.md. So no log is accepted if its clock restarts, and none is refused for its clock if its times never go back.
- In an accepted log, a readable row is kept if it's later than all of those before it, and no later than the next.
- The reading that's taken for the pad is the median of the first readings, or a first height of 0. If it's the median, and there are three or more samples, no one reading puts it over 100 Pa beyond all of the other first readings. It isn't proved that the rocket was really on the pad.

Finding the apogee:
- There's exactly one row for each accepted sample, and their times strictly increase.
- Spikes and the Mach lockout cover exactly the samples that NOTES.md says. Outside a spike, the filter is given each raw altitude as it is. For a spike, a straight line is drawn between the samples on either side.
- The three steps above lead to the marked row, and no row is marked if they find no descent. So the apogee is never below the height in step 1, and the last of the N rows never has a higher raw altitude than the first.
- N descending samples after that height always give an apogee, if the raw altitudes agree, no too-fast change is within half a second of them, and no velocity of 200 m/s is in the 5 s before.
- Untrusted rows after the confirmation don't move the apogee or take it away, if the other rows stay the same. A real fault changes its neighbors too.
- **It isn't proved that the apogee is the real top of the flight.** These rules take the filter's numbers as they come.

Saving a flight, and writing its spreadsheet, if the database and the CSV library pass on what they're given:
- The apogee, the confirmation, the rows, and the columns and units that are saved are those of the uploaded log.
- A spreadsheet is its header and then each row in order, with exactly its altitudes and velocity. The mark and the notes are on exactly the rows that they describe.
- A row's time is rounded to the nearest hundredth, unless a neighbor's would round to the same. Either way, the times strictly increase, and each is within 0.005 s of its sample's.

Who may do what:
- Every route needs a signed-in caller, apart from signing in, signing out and `/healthz`. The `/accounts` routes need staff, and a member doesn't count as that.
- Apart from looking up a token, only functions that take a signed-in caller use the club's tables.
- A deletion removes no flight but the one that was asked for, and only if it's the caller's own or they're staff.
- A stored token signs its holder in as the account that was found for it, with that account's role.

### Checked at run time
- An upload fails, and saves nothing, unless the filter's numbers stay finite.
- The database refuses two rows of a flight with the same time, and an apogee that lacks its altitude, time or confirmation.
- A download fails unless its rows are in strictly increasing time order, are as many as were accepted, and include the apogee.

### Only tested
- **The altitudes and velocities are only tested, and no real altimeter's log has been tried.** Simulated flights from 23 m to 32 km, with 3 Pa of noise, spikes, ejection charges or gaps, get their apogee to within 1.5 m plus 0.1%. That covers the standard atmosphere, measuring from the pad, and giving the filter its line across a spike.
- Tests show that one bad reading among three or more on the pad, small disturbances before liftoff and short faults under the chute are harmless, and that no descent is confirmed on the way up in a log with no noise.
- Tests cover the order of separators, which spellings are the same title or site, which column a number names, rows with quotes or odd bytes, and turning a cell into a number in each unit.
- Tests cover telling that a first height is 0, and that such a log keeps its heights to within 0.02 m.
- Tests cover each refusal's status and words, and that the titles that a flier typed stay out of the server's log.
- Tests cover finding the right account for a token, refusing a wrong one, and the server library's checks of a caller and of whose flight it is. They also show that a stranger can't tell that a flight exists.
- Tests cover the form's fields, the settings, the list of skipped rows, retried uploads, searching, the page, how times are written out, older flights, and downloading 500,000 rows on a slow or busy machine.

### Running the checks
The first command proves the claims, and the second runs the tests and the scripts in test/:

    stet prove --thorough
    stet test --thorough --scripts

A module's tests are beside it in src/. Those that run the whole server are in src/scenes/, with a file for each subject. The script in slow/ can take over a minute, so it's run by hand:

    stet build
    PORT=8080 PROGRAM=tmp/main kit/bin/with-database slow/longest_search.py
