#!/usr/bin/env python3
"""Sends the built server the largest logs with uneven times, level readings or other units."""
import csv
import random
from collections import Counter
from decimal import ROUND_HALF_UP, Decimal
from itertools import accumulate

from built_server import HEADER, MAX_BODY, MAX_ROWS, call, row, server, upload


def check_uneven_times():
    """Some rows are alone in their hundredth, and some aren't, on both sides of zero."""
    steps = random.Random(1).choices([1, 999, 5000, 9999, 10_000, 15_000], k=MAX_ROWS)
    times = [Decimal(total).scaleb(-6) - 1500 for total in accumulate(steps)]
    status, flight = upload(HEADER + "".join(f"{t},101325,\n" for t in times))
    assert status == 201 and flight["accepted_samples"] == MAX_ROWS, flight

    status, sheet = call("GET", f"/flights/{flight['id']}/sheet")
    shown = [r["time_s"] for r in csv.DictReader(sheet.splitlines())]
    rounded = [t.quantize(Decimal("0.01"), ROUND_HALF_UP) + 0 for t in times]  # The sum has no -0.00.
    sharing = Counter(rounded)
    assert shown == [str(r if sharing[r] == 1 or r == t else t.normalize()) for t, r in zip(times, rounded)]
    assert all(Decimal(earlier) < Decimal(later) for earlier, later in zip(shown, shown[1:]))


def check_longest_level_stretch():
    """The velocity is negative in 200,000 level rows, and only the last row shows that the next change is a rise."""
    level = "".join(f"1.{us:06},101000,\n" for us in range(MAX_ROWS - 4))
    status, flight = upload(HEADER + "-2,101325,\n-1,101325,\n0,100000,\n" + level + "2,100999,\n")
    assert status == 201 and flight["accepted_samples"] == MAX_ROWS, flight
    assert flight["apogee_altitude_m"] is None, flight


def check_largest_own_files():
    """The lines above the table don't count toward the row limit."""
    summary = "Serial;1234\n" * 999
    samples = [row(i).split(",")[:2] for i in range(MAX_ROWS)]

    rows = "".join(f"{i};{float(pascals) / 100:.5f};{'x' * 46};\n" for i, (_, pascals) in enumerate(samples))
    in_hpa = summary + "Zeit;Druck;Rest\n" + rows.replace(".", ",")
    feet = [(1 - (float(pascals) / 101325) ** (1 / 5.255876)) * 44330.77 / 0.3048 for _, pascals in samples]
    in_feet = summary + "".join(f"{i * 1000}\t{height:.3f}\t{'x' * 45}\n" for i, height in enumerate(feet))

    for log, layout in [
        (in_hpa, dict(time_column="Zeit", time_unit="ms", reading_column="Druck", reading_unit="hPa")),
        (in_feet, dict(time_column="1", time_unit="us", reading_column="2", reading_unit="ft")),
    ]:
        assert 0.95 * MAX_BODY < len(log) < MAX_BODY, len(log)
        status, flight = upload(log, **layout)
        assert status == 201 and flight["accepted_samples"] == MAX_ROWS, flight
        assert abs(flight["apogee_altitude_m"] - 1960) < 0.1, flight
        assert upload(log + "x\n", **layout)[1].get("code") == "too_many_rows"


with server():
    check_uneven_times()
    check_longest_level_stretch()
    check_largest_own_files()
