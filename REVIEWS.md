# Reviews
Each describes the program as it was then. Bugs 1 to 5 have since been fixed, and bug 6 is open.

## 2027-01-07, of ea1ee26
Three bugs were found. Everything was sent to the running server, on Postgres, with the default settings and an elevation of 0 unless that was the thing being tried.

"The usual flight" has a height h in meters of 0 until 0 s, then 50t² until 1 s, then 550 - 5(t - 11)² until 12 s, and then 545 - 10(t - 12). Its pressure is 101325 × (1 - h / 44330.77)^5.255876, rounded to a whole pascal. At ten rows a second from -60 s to 60 s, it gets 550.01 m at 11.00 s.

### What was tried
- Ten simulated rockets, from 23 m to 32 km, at 1 to 1,000 rows a second with up to 25 Pa of noise. Some also had coarse or slow sensors, transonic errors, bad readings, gaps, or a sensor that sticks under the chute.
- Odd numbers in each unit, line endings, quotes, summaries and footers, the same log twice in a file, a spreadsheet uploaded as a log, files cut short, and clocks that restart or jump. 400 logs of extreme steps and pressures gave no panic, and each sheet had a row for each sample, with strictly increasing times.
- Odd sites, dates, searches and paging, markup in names, strangers, another member's flight, forms from another site, and eight uploads at once under one key.
- Ten uploads of 500,000 rows at once (23 s), downloads during those and during a deletion, and killing the server in the middle of an upload. Nothing was lost or half saved.
- The page was read as text, and not in a browser. README.md's 503 for stalled downloads wasn't seen: with 40 stalled and `STET_MEMORY=512M`, another download still got 200.

### Bug 1: apogee is declared while the rocket is still climbing, in a log with no noise or fault
**Input:** what this prints, for the arguments in the table. The first is a logger that writes 50 rows a second from a barometer that's read 5 times a second. The others are a rocket with a lot of drag, such as a saucer.

```python
def log(thrust, burn, drag, rows, readings):  # The last two are per second.
    h = v = 0.0
    print("time_s,pressure_pa")
    for ms in range(-5000, 40001):
        if ms % (1000 // readings) == 0: p = 101325 * (1 - h / 44330.77) ** 5.255876
        if ms % (1000 // rows) == 0: print(f"{ms / 1000},{p:.0f}")
        if ms >= 0:
            v += ((thrust if ms < burn * 1000 else 0) - 9.8 - (drag * v * v if v > 0 else -0.1 * v * v)) / 1000
            h = max(h + v / 1000, 0)
```

| Call | Right answer | The program's apogee |
|-|-|-|
| `log(170, 2.6, 0.0004, 50, 5)` | About 2,835 m at 21.2 s | 2,746.18 m at 17.20 s |
| `log(200, 0.8, 0.04, 50, 50)` | About 75.3 m at 2.9 s | 69.26 m at 2.00 s |
| `log(200, 0.8, 0.04, 20, 20)` | About 75.3 m at 2.9 s | 71.76 m at 2.30 s |

**Why:** SPEC.md asks how high each flight went, and when the rocket actually turned over. In each sheet the raw altitude never falls, even once, before the time in the middle column. The same flights get the right answer with `50, 50` or `5, 5`, and with `100, 100`, as their last two arguments. README.md names no such limit.

**What the program did:** it replied 201, with no skipped rows and no note on the `APOGEE` row. The first is 89 m low and 4 s early, and has `17.22,2755.39,2747.30,-3.79,,descent confirmed` while the rocket is climbing at about 40 m/s. So the rule about N negative velocities is kept, and the answer is still wrong. The only hint is a `highest_altitude_m` that's 3% to 9% higher.

### Bug 2: one bad reading on the pad shifts a whole flight, if a slow log has two rows there
**Input:** the usual flight, from two rows before it leaves the pad up to 60 s, with one of those two wrong by 3,000 Pa.

| Rows a second | The first two rows | The program's apogee |
|-|-|-|
| 1 | `-1,101325` and `0,101325`, which are both good | 549.99 m |
| 1 | `-1,104325` and `0,101325` | 792.36 m |
| 1 | `-1,98325` and `0,101325` | 298.92 m |
| 4 | `-0.25,101325` and `0,104325` | 792.38 m |

**Right answer:** about 550 m. README.md says "Every altitude is measured from its first few readings. One bad reading among those is outvoted", and asks only that a log starts on the pad. With a third row on the pad, the logs of one row a second do get 549.99 m.

**What the program did:** it replied 201, with no skipped rows and a `highest_altitude_m` that agrees with the wrong apogee. That follows NOTES.md's line on the pad's pressure, so that line and README.md disagree.

### Bug 3: a log of heights that starts at liftoff doesn't keep its own heights
**Input:** the usual flight's heights, at ten rows a second from 0 s to 60 s, with `time_column=t`, `reading_column=h` and `reading_unit=m`. It begins `t,h`, `0.0,0.00`, `0.1,0.50`, `0.2,2.00`, `0.3,4.50`.

**Right answer:** raw altitudes of 0.00, 0.50, 2.00 and 4.50, to within 0.02 m, and an apogee of about 550 m. The log starts on the pad and reads 0 there, so that's rule 11 in NOTES.md. At five rows a second it gets just that.

**What the program did:** the raw altitudes are -0.50, 0.00, 1.50 and 4.00, and the apogee is 549.51 m. A rocket with 520 m/s² of thrust, at 20 rows a second, starts at -2.57 m, and gets 1,298.02 m for 1,300.52 m. Here too the line on the pad's pressure is followed, so it and rule 11 disagree.

### Known gaps, for the owner to decide
README.md names each of these, so they aren't counted as bugs. Each is accepted with 201. Unless it says otherwise, the log is the usual flight, and should get 550 m.

| Input | Result |
|-|-|
| A pressure error of -8,000 Pa, from 2 s to 5 s | 1,036.72 m at 4.40 s. The same error at 300 m/s gives a 1,300 m flight about 1,465 m, though SPEC.md says that transonic spikes are ignored |
| The sensor sticks at 30,000 Pa for 2 s on the pad | 11,229.22 m, before liftoff |
| It does so from 12.3 s, after the descent would be confirmed at 11.9 s | 11,070.88 m. A flier could read rule 7 as ruling that out |
| A first row of `-120,90000`, a minute before the rest | 988.50 m at -120.00 s |
| A last line of `1804,550`, as in a summary below the table | No apogee, and no skipped row |
| A 400 Pa drop at apogee that fades over a second | 581.87 m |
| Feet between semicolons, with thousands separators | 261.03 m at 3.40 s, and no skipped row |
| The log ends 0.9 s after liftoff, with a 25 m gust on the pad | The gust is the apogee |
| Times of 9998 and 9999 in place of 5.0 and 5.1 | No apogee, and 549 skipped rows |
| Nine rows from an earlier run, at a pressure 600 Pa higher | 602.82 m, and nine skipped rows |
| A 137 m flight in a 200 s run, and then the usual one after a restart | The first flight, and 1,201 skipped rows |
| Any of the simulated rockets at 1,000 rows a second, with 10 Pa of noise | No apogee |
| A 23 m flight at one or two rows a second | No apogee, since it lands within N samples |

Also as README.md says, `ADMIN_TOKEN` still signs in after account 1 gets a new token, and a fast log's sheet has times with more than two decimals. The second is the open question in NOTES.md.

## 2027-01-07, second review, of 008aca1
Three more bugs were found, and only the first gives a wrong apogee. The code hasn't changed since the review above, so its bugs are still open. The server, the defaults and "the usual flight" are as they are there.

### What was tried
- About 3,000 flights of six rockets at 2 to 500 rows a second, with short gaps around burnout, regular stalls, uneven times, a rate that drops after apogee, one bad reading, or a charge that fades. The gaps, stalls, times and rates gave no wrong apogee.
- 3,000 more, of nine rockets with up to 1,200 m/s² of thrust and four shapes of transonic error. All but two were within 1%, and those two are the known gap of a long drop in pressure.
- Early chutes, pressures in whole hPa, flights of 41 and 63 km, each setting at its lowest and highest, bad settings, and `HOSTS`.
- Stale and doubled cookies, and one retry key used by two members, after a refusal, after a deletion and on two routes. Twelve new tokens at once left one that worked, and six deletions at once gave one 204.
- Cutting the database's connections during uploads and downloads of 500,000 rows. Each was whole or got 503, and each retry left one flight.
- Searching 100,000 flights, paging while flights were added and deleted, the page's link to older flights with `&`, `#` and `%` in the site, malformed forms, an upload that took 148 s to send, wide logs of 500,000 rows, and README.md's example uploads.
- The page was again read as text, since this machine has no browser.

### Bug 4: a flagged spike on the way up confirms a descent, in a log of 50 or more rows a second
**Input:** the usual flight from -5 s to 40 s, with a pressure that jumps up and then fades, as when a separation charge leaks into the altimeter's bay. From the time `at` on, add `pascals × exp((at - t) / fade)` before rounding.

| Rows a second | `at` | `pascals` | `fade` | The program's apogee |
|-|-|-|-|-|
| 100 | 5 s | 2,000 | 1 s | 340.27 m at 4.57 s |
| 50 | 8 s | 2,000 | 1 s | 488.53 m at 7.52 s |
| 100 | 9 s | 1,000 | 0.5 s | 519.49 m at 8.58 s |
| 100 | 10 s | 500 | 0.6 s | 539.11 m at 9.56 s |

A simulated two-stage flight to 867 m, with the first row's spike in its coast, got 386.02 m.

**Right answer:** close to the log's own top, which is 543 to 550 m, near 11 s. The first log gets 549.55 m at 11.00 s if it has 20 rows a second.

**Why:** SPEC.md says that a spike never starts or extends a descent count. In the first log, the raw altitude falls just once before 11 s, at 5.00 s, and that row is noted `spike`. It rises in all ten rows that confirm the descent, from 295.94 m to 309.65 m, and the rocket is climbing at 55 m/s. So the flagged fall is the only descent that there is. README.md warns that a fading error can add to the apogee, and that a fault can be taken for the flight, but not that a spike can cut the climb short. Unlike bug 1, it needs no slow sensor or unusual rocket.

**What the program did:** it replied 201, with no skipped rows. The first sheet has `5.51,295.94,293.40,-54.49,,` just after the spike, and then `5.60,309.65,297.35,-17.68,,descent confirmed`. So the counted rows aren't noted, and the proved rule is kept. The hints are a `spike` note on the `APOGEE` row, and a `highest_altitude_m` of 549.56.

### Bug 5: case isn't ignored in Turkish sites and titles
| Input | Right answer | What the program did |
|-|-|-|
| Upload with `site=İzmir`, and search for `izmir` or `İZMİR` | The flight | 200, without it |
| Upload with `site=Aydın`, and search for `AYDIN` | The flight | 200, without it |
| A header of `ZAMAN,BASINÇ`, with `time_column=zaman` and `reading_column=basınç` | 201 | 422 `no_header` |

**Why:** each pair is one word in two cases. NOTES.md says that a search for a site ignores case, and that titles are compared "without regard to case in any alphabet". German and Greek sites were found. It's minor, and the owner may prefer to name the exception.

### Bug 6: a log of 32 MiB is refused
**Input:** the usual flight's log, with blank lines added to make 33,554,432 bytes, sent by `curl -F` with a motor class and an elevation. One that's 300 bytes shorter does the same.

**Right answer:** 201 and 550.01 m, since README.md says that a log "may have 500,000 rows and 32 MiB". One that was 1,000 bytes shorter got that. It's minor.

**What the program did:** it replied 413, `the request is too large`.

### More gaps, for the owner to decide
None is counted as a bug, since README.md allows it or the log doesn't hold the answer. Each is the usual flight, and is accepted with 201 and no skipped row. In all but the last, `highest_altitude_m` agrees with the wrong apogee.

| Input | Result |
|-|-|
| No rows between 5 s and 25 s, as after a loss of power | 414.99 m at 25.00 s. Nothing says that the top is missing |
| A sensor that can't read below 97,000 Pa | 370.70 m at 5.20 s, with the descent confirmed on level readings. With a floor of 30,000 Pa, a 15,190 m flight gets 9,209.21 m |
| A log that starts 3 s after liftoff | 313.75 m |
| A log of heights that starts at 0.6 s, where it reads 18 m | 525.79 m, though the log itself says 550 |
| Two rows a second, with the one at 9 s too low by 2,000 Pa | 689.20 m at 9.00 s. That's under the rate limit, so it isn't a spike |
| 100 rows a second, and the sensor repeats its reading from 6 s to 7 s | 428.28 m at 6.16 s |

A log in UTF-16, or one whose lines end in a carriage return alone, gets 422 `no_header`, though it has the titles. README.md doesn't say that those aren't read.
