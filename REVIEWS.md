# Reviews

## 2027-01-07, of ea1ee26
Three bugs were found. Everything was sent to the running server, on Postgres, with the default settings and an elevation of 0 unless that was the thing being tried.

"The usual flight" has a height h in meters of 0 until 0 s, then 50t² until 1 s, then 550 - 5(t - 11)² until 12 s, and then 545 - 10(t - 12). Its pressure is 101325 × (1 - h / 44330.77)^5.255876, rounded to a whole pascal. At ten rows a second from -60 s to 60 s, it gets 550.01 m at 11.00 s.

### What was tried
- Ten simulated rockets, from 23 m to 32 km, at 1 to 1,000 rows a second with up to 25 Pa of noise. Some also had coarse or slow sensors, transonic errors, bad readings, gaps, or a sensor that sticks under the chute.
- Odd numbers in each unit, line endings, quotes, summaries and footers, the same log twice in a file, a spreadsheet uploaded as a log, files cut short, and clocks that restart or jump. 400 logs of extreme steps and pressures gave no panic, and each sheet had a row for each sample, with strictly increasing times.
- Odd sites, dates, searches and paging, markup in names, strangers, another member's flight, forms from another site, and eight uploads at once under one key.
- Ten uploads of 500,000 rows at once (23 s), downloads during those and during a deletion, and killing the server in the middle of an upload. Nothing was lost or half saved.
- The page was read as text, and not in a browser. README.md's 503 for stalled downloads wasn't seen: with 40 stalled and `STET_MEMORY=512M`, another download still got 200.

### Bug 1: apogee is declared while the rocket is still climbing, in a log with no noise or fault
**Input:** what this prints, for the arguments in the table. The first is a logger that writes 50 rows a second from a barometer that's read 5 times a second. The others are a rocket with a lot of drag, such as a saucer.

```python
def log(thrust, burn, drag, rows, readings):  # The last two are per second.
    h = v = 0.0
    print("time_s,pressure_pa")
    for ms in range(-5000, 40001):
        if ms % (1000 // readings) == 0: p = 101325 * (1 - h / 44330.77) ** 5.255876
        if ms % (1000 // rows) == 0: print(f"{ms / 1000},{p:.0f}")
        if ms >= 0:
            v += ((thrust if ms < burn * 1000 else 0) - 9.8 - (drag * v * v if v > 0 else -0.1 * v * v)) / 1000
            h = max(h + v / 1000, 0)
```

| Call | Right answer | The program's apogee |
|-|-|-|
| `log(170, 2.6, 0.0004, 50, 5)` | About 2,835 m at 21.2 s | 2,746.18 m at 17.20 s |
| `log(200, 0.8, 0.04, 50, 50)` | About 75.3 m at 2.9 s | 69.26 m at 2.00 s |
| `log(200, 0.8, 0.04, 20, 20)` | About 75.3 m at 2.9 s | 71.76 m at 2.30 s |

**Why:** SPEC.md asks how high each flight went, and when the rocket actually turned over. In each sheet the raw altitude never falls, even once, before the time in the middle column. The same flights get the right answer with `50, 50` or `5, 5`, and with `100, 100`, as their last two arguments. README.md names no such limit.

**What the program did:** it replied 201, with no skipped rows and no note on the `APOGEE` row. The first is 89 m low and 4 s early, and has `17.22,2755.39,2747.30,-3.79,,descent confirmed` while the rocket is climbing at about 40 m/s. So the rule about N negative velocities is kept, and the answer is still wrong. The only hint is a `highest_altitude_m` that's 3% to 9% higher.

### Bug 2: one bad reading on the pad shifts a whole flight, if a slow log has two rows there
**Input:** the usual flight, from two rows before it leaves the pad up to 60 s, with one of those two wrong by 3,000 Pa.

| Rows a second | The first two rows | The program's apogee |
|-|-|-|
| 1 | `-1,101325` and `0,101325`, which are both good | 549.99 m |
| 1 | `-1,104325` and `0,101325` | 792.36 m |
| 1 | `-1,98325` and `0,101325` | 298.92 m |
| 4 | `-0.25,101325` and `0,104325` | 792.38 m |

**Right answer:** about 550 m. README.md says "Every altitude is measured from its first few readings. One bad reading among those is outvoted", and asks only that a log starts on the pad. With a third row on the pad, the logs of one row a second do get 549.99 m.

**What the program did:** it replied 201, with no skipped rows and a `highest_altitude_m` that agrees with the wrong apogee. That follows NOTES.md's line on the pad's pressure, so that line and README.md disagree.

### Bug 3: a log of heights that starts at liftoff doesn't keep its own heights
**Input:** the usual flight's heights, at ten rows a second from 0 s to 60 s, with `time_column=t`, `reading_column=h` and `reading_unit=m`. It begins `t,h`, `0.0,0.00`, `0.1,0.50`, `0.2,2.00`, `0.3,4.50`.

**Right answer:** raw altitudes of 0.00, 0.50, 2.00 and 4.50, to within 0.02 m, and an apogee of about 550 m. The log starts on the pad and reads 0 there, so that's rule 11 in NOTES.md. At five rows a second it gets just that.

**What the program did:** the raw altitudes are -0.50, 0.00, 1.50 and 4.00, and the apogee is 549.51 m. A rocket with 520 m/s² of thrust, at 20 rows a second, starts at -2.57 m, and gets 1,298.02 m for 1,300.52 m. Here too the line on the pad's pressure is followed, so it and rule 11 disagree.

### Known gaps, for the owner to decide
README.md names each of these, so they aren't counted as bugs. Each is accepted with 201. Unless it says otherwise, the log is the usual flight, and should get 550 m.

| Input | Result |
|-|-|
| A pressure error of -8,000 Pa, from 2 s to 5 s | 1,036.72 m at 4.40 s. The same error at 300 m/s gives a 1,300 m flight about 1,465 m, though SPEC.md says that transonic spikes are ignored |
| The sensor sticks at 30,000 Pa for 2 s on the pad | 11,229.22 m, before liftoff |
| It does so from 12.3 s, after the descent would be confirmed at 11.9 s | 11,070.88 m. A flier could read rule 7 as ruling that out |
| A first row of `-120,90000`, a minute before the rest | 988.50 m at -120.00 s |
| A last line of `1804,550`, as in a summary below the table | No apogee, and no skipped row |
| A 400 Pa drop at apogee that fades over a second | 581.87 m |
| Feet between semicolons, with thousands separators | 261.03 m at 3.40 s, and no skipped row |
| The log ends 0.9 s after liftoff, with a 25 m gust on the pad | The gust is the apogee |
| Times of 9998 and 9999 in place of 5.0 and 5.1 | No apogee, and 549 skipped rows |
| Nine rows from an earlier run, at a pressure 600 Pa higher | 602.82 m, and nine skipped rows |
| A 137 m flight in a 200 s run, and then the usual one after a restart | The first flight, and 1,201 skipped rows |
| Any of the simulated rockets at 1,000 rows a second, with 10 Pa of noise | No apogee |
| A 23 m flight at one or two rows a second | No apogee, since it lands within N samples |

Also as README.md says, `ADMIN_TOKEN` still signs in after account 1 gets a new token, and a fast log's sheet has times with more than two decimals. The second is the open question in NOTES.md.
