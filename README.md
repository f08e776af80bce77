# Rocket apogee reconstruction

An HTTP service for one rocketry club, with its data in Postgres. A flier uploads a barometric altimeter's log. The service turns its pressures into altitudes above the pad, smooths them with a Kalman filter, and declares apogee after a confirmed descent, ignoring transonic spikes. Members search the club's flights, and download each as a spreadsheet.

## Running it
With Postgres 14 or later installed, this builds the service and serves it on a development database:

    export ADMIN_TOKEN=$(openssl rand -hex 16)
    stet run

In another shell that has the same ADMIN_TOKEN, add a member, and then use their token:

    curl 127.0.0.1:8080/accounts --json '{"name": "ann", "role": "member"}' -H "Authorization: Bearer $ADMIN_TOKEN"
    TOKEN=$(curl -s -X POST 127.0.0.1:8080/accounts/2/token -H "Authorization: Bearer $ADMIN_TOKEN" | cut -d'"' -f4)

    curl 127.0.0.1:8080/flights -H "Authorization: Bearer $TOKEN" -F log=@examples/flight.csv \
      -F motor_class=J -F elevation_m=1190 -F site='Black Rock' -F flown_on=2026-09-19
    curl '127.0.0.1:8080/flights?motor_class=J&site=rock&from=2026-01-01' -H "Authorization: Bearer $TOKEN"
    curl 127.0.0.1:8080/flights/1/sheet -H "Authorization: Bearer $TOKEN"

Or open http://127.0.0.1:8080/ and sign in with the token, for forms that do the same.

| Route | What it does |
|-|-|
| `POST /flights` | Takes a multipart form with `log`, `motor_class` and `elevation_m`, and optionally `site` and `flown_on` |
| `GET /flights` | Searches by `motor_class`, `site`, `date`, `from` and `to`, newest first. Pass a page's `next` as `after` |
| `GET /flights/:id` | Shows a flight's apogee, the first rows that were skipped, and the settings that were used |
| `GET /flights/:id/sheet` | Downloads CSV with the time, raw altitude, filtered altitude and velocity. One row says `APOGEE`, and a note shows spikes and the confirmation |
| `DELETE /flights/:id` | Deletes your own flight, or anyone's if you're staff |
| `POST /accounts` | For staff: adds a `member` or `staff` |
| `POST /accounts/:id/token` | For staff: gives an account a token, and ends its last one |

A log is CSV whose header names the columns `time_s` and `pressure_pa`. Other columns, and lines that begin with `#`, are ignored. It has to start on the pad, and may have 500,000 rows and 32 MiB.

| Setting | Default | Meaning |
|-|-|-|
| `DESCENT_SAMPLES` | 10 | N, the descending samples in a row that confirm apogee |
| `MAX_PRESSURE_RATE` | 5000 | A faster change, in Pa/s, is a spike |
| `LAUNCH_ALTITUDE` | 10 | No descent counts until the filtered altitude has reached this many meters |
| `ADMIN_TOKEN` | | The first staff account's token, of at least 16 bytes |
| `DATABASE_URL`, `HOST`, `PORT`, `HOSTS` | | The database, where to listen, and the names to answer to |

## Which rise is the flight
**No descent counts until the filtered altitude has reached both the launch altitude and a third of the highest filtered altitude in the log.** To check an apogee from its spreadsheet:
1. Find the first row whose `filtered_altitude_m` is at least the launch altitude, and at least a third of that column's highest value.
2. After it, find the first N rows in a row that have a negative velocity, and aren't noted `spike` or `mach lockout`. The last of them confirms the descent.
3. The apogee is the highest row before that one.

A log can't always show which rise was the flight, so the rule has a limit on each side:
- A gust, a bad reading or a walk uphill before liftoff is ignored if its filtered altitude stays under a third of the log's highest, or under the launch altitude. A higher one can be taken for the flight. If the log ends on the way up, its highest is only as far as the rocket had got.
- A bump after the confirmed descent doesn't move the apogee, unless it takes the log over three times as high as the rocket had been before those N rows. Then the earlier rise is taken for a disturbance.

A saved flight keeps the apogee that it was given, so upload its log again to have an older one judged by this rule. NOTES.md has the finer rules.

## What's proved, and what's tested
These are proved of the reconstruction, for every log that gets one:
- Apogee is declared at the first N samples in a row that have a negative filtered velocity, are outside any spike or Mach lockout, and come after both the launch altitude and a third of the log's highest filtered altitude were reached. If there are no such samples, it isn't declared.
- Its altitude is the highest filtered altitude before that confirmation, and is never below the launch altitude or a third of the log's highest. So nothing before liftoff that stays under either is declared as apogee.
- A sample whose pressure changed faster than the limit is flagged as a spike, and is never one of those N.
- There's exactly one row for each accepted sample, and their times strictly increase.

These are only tested:
- That the altitudes and velocities are right. Simulated flights from 23 m to 32 km, with noise, spikes and ejection charges, get their apogee to within 1.5 m plus 0.1%. Flights after bad readings, gusts and walks uphill or downhill get theirs to within 1 m. No real altimeter's log has been tried.
- Which logs and rows are accepted, how far a spike reaches, and when the lockout applies.
- Saving a flight and writing its spreadsheet, including the mark on its apogee. The database also refuses two rows of a flight with the same time.
- Searching, the page, and who may see or delete a flight.

That the filter's numbers stay finite is checked at run time, and an upload that broke that would fail and save nothing.
