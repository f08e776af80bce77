#!/usr/bin/env python3
"""Sends the largest logs that are allowed through the built server, and some that are too large."""
import csv
import http.client
import json
import os
import random
import subprocess
import time
from collections import Counter
from concurrent.futures import ThreadPoolExecutor
from decimal import ROUND_HALF_UP, Decimal
from itertools import accumulate

TOKEN = "a token for this script alone"
MAX_ROWS = 500_000
MAX_BODY = 32 << 20
HEADER = "time_s,pressure_pa,padding\n"


def call(method, path, body=None, headers={}):
    started = time.monotonic()
    connection = http.client.HTTPConnection("127.0.0.1", int(os.environ["PORT"]), timeout=150)
    connection.request(method, path, body, {"authorization": f"Bearer {TOKEN}", **headers})
    reply = connection.getresponse()
    text = reply.read().decode()
    print(f"{method} {path}: {reply.status} in {time.monotonic() - started:.1f} s")
    return reply.status, text


def upload(log, **layout):
    parts = [('name="motor_class"', "J"), ('name="elevation_m"', "0"), ('name="log"; filename="a.csv"', log)]
    parts += [(f'name="{name}"', value) for name, value in layout.items()]
    body = "".join(f"--edge\r\nContent-Disposition: form-data; {name}\r\n\r\n{value}\r\n" for name, value in parts)
    headers = {"content-type": "multipart/form-data; boundary=edge"}
    status, text = call("POST", "/flights", (body + "--edge--\r\n").encode(), headers)
    return status, json.loads(text)


def row(i):
    """A minute on the pad, a coast to 1,960 m at 80 s, and a slow descent, at 1,000 samples a second."""
    seconds = i / 1000
    altitude = max(0, 1960 - 4.9 * (seconds - 80) ** 2) if seconds < 80.4 else 1959.216 - 3.92 * (seconds - 80.4)
    return f"{seconds:.3f},{101325 * (1 - altitude / 44330.77) ** 5.255876:.3f},{'x' * 47}\n"


def check_largest_flight():
    log = HEADER + "".join(map(row, range(MAX_ROWS)))
    assert 0.95 * MAX_BODY < len(log) < MAX_BODY, len(log)
    status, flight = upload(log)
    assert status == 201 and flight["accepted_samples"] == MAX_ROWS, flight
    assert abs(flight["apogee_altitude_m"] - 1960) < 0.1, flight

    status, sheet = call("GET", f"/flights/{flight['id']}/sheet")
    rows = list(csv.DictReader(sheet.splitlines()))
    assert status == 200 and [float(r["time_s"]) for r in rows] == [i / 1000 for i in range(MAX_ROWS)]
    assert [float(r["time_s"]) for r in rows if r["apogee"]] == [flight["apogee_time_s"]]

    assert json.loads(call("GET", "/flights?motor_class=J")[1])["items"] == [flight]
    assert call("DELETE", f"/flights/{flight['id']}")[0] == 204


def row_after_long_wait(hundredths):
    """Liftoff at 0 s, and an apogee of 550 m at 11 s."""
    t = hundredths / 100
    altitude = 0 if t < 0 else 50 * t * t if t < 1 else 550 - 5 * (t - 11) ** 2 if t < 12 else 545 - 10 * (t - 12)
    return f"{t:.2f},{101325 * (1 - altitude / 44330.77) ** 5.255876:.0f},\n"


def check_downloads_in_turn_and_together():
    times = range(6001 - MAX_ROWS, 6001)
    status, flight = upload(HEADER + "".join(map(row_after_long_wait, times)))
    assert status == 201, flight
    assert abs(flight["apogee_altitude_m"] - 550) <= 1 and abs(flight["apogee_time_s"] - 11) <= 0.2, flight

    def download(_):
        return call("GET", f"/flights/{flight['id']}/sheet")

    replies = list(map(download, range(5)))
    with ThreadPoolExecutor(8) as pool:
        replies += pool.map(download, range(8))
    assert [status for status, _ in replies] == [200] * 13
    assert len(set(replies)) == 1

    rows = list(csv.DictReader(replies[0][1].splitlines()))
    assert [r["time_s"] for r in rows] == [f"{hundredths / 100:.2f}" for hundredths in times]
    assert [float(r["time_s"]) for r in rows if r["apogee"]] == [flight["apogee_time_s"]]


def check_uneven_times():
    """Some rows are alone in their hundredth, and some aren't, on both sides of zero."""
    steps = random.Random(1).choices([1, 999, 5000, 9999, 10_000, 15_000], k=MAX_ROWS)
    times = [Decimal(total).scaleb(-6) - 1500 for total in accumulate(steps)]
    status, flight = upload(HEADER + "".join(f"{t},101325,\n" for t in times))
    assert status == 201 and flight["accepted_samples"] == MAX_ROWS, flight

    status, sheet = call("GET", f"/flights/{flight['id']}/sheet")
    shown = [r["time_s"] for r in csv.DictReader(sheet.splitlines())]
    rounded = [t.quantize(Decimal("0.01"), ROUND_HALF_UP) + 0 for t in times]  # The sum has no -0.00.
    sharing = Counter(rounded)
    assert shown == [str(r if sharing[r] == 1 or r == t else t.normalize()) for t, r in zip(times, rounded)]
    assert all(Decimal(earlier) < Decimal(later) for earlier, later in zip(shown, shown[1:]))


def check_longest_level_stretch():
    """The velocity is negative in 200,000 level rows, and only the last row shows that the next change is a rise."""
    level = "".join(f"1.{us:06},101000,\n" for us in range(MAX_ROWS - 4))
    status, flight = upload(HEADER + "-2,101325,\n-1,101325,\n0,100000,\n" + level + "2,100999,\n")
    assert status == 201 and flight["accepted_samples"] == MAX_ROWS, flight
    assert flight["apogee_altitude_m"] is None, flight


def check_refusals():
    for log, expected in [
        (HEADER + "x\n" * (MAX_ROWS + 1), (413, "too_many_rows")),
        (HEADER + "0,101325,\n" * MAX_ROWS, (422, "too_few_samples")),
        (HEADER + "\n" * (MAX_BODY - 1000), (422, "too_few_samples")),
        (HEADER + "#\n" * (MAX_BODY // 2 - 1000), (422, "too_few_samples")),
        ("," * (MAX_BODY - 1000), (422, "no_header")),
    ]:
        status, reply = upload(log)
        assert (status, reply.get("code")) == expected, reply


def check_longest_restart():
    """Every row but the first two and the last goes back in time."""
    behind = "".join(map(row, range(MAX_ROWS - 3)))
    status, reply = upload(HEADER + row(MAX_ROWS) + row(MAX_ROWS + 1) + behind + row(MAX_ROWS + 2))
    assert (status, reply.get("code")) == (422, "clock_restarted") and "line 4." in reply["error"], reply


def check_largest_own_files():
    """The lines above the table don't count toward the row limit."""
    summary = "Serial;1234\n" * 999
    samples = [row(i).split(",")[:2] for i in range(MAX_ROWS)]

    rows = "".join(f"{i};{float(pascals) / 100:.5f};{'x' * 46};\n" for i, (_, pascals) in enumerate(samples))
    in_hpa = summary + "Zeit;Druck;Rest\n" + rows.replace(".", ",")
    feet = [(1 - (float(pascals) / 101325) ** (1 / 5.255876)) * 44330.77 / 0.3048 for _, pascals in samples]
    in_feet = summary + "".join(f"{i * 1000}\t{height:.3f}\t{'x' * 45}\n" for i, height in enumerate(feet))

    for log, layout in [
        (in_hpa, dict(time_column="Zeit", time_unit="ms", reading_column="Druck", reading_unit="hPa")),
        (in_feet, dict(time_column="1", time_unit="us", reading_column="2", reading_unit="ft")),
    ]:
        assert 0.95 * MAX_BODY < len(log) < MAX_BODY, len(log)
        status, flight = upload(log, **layout)
        assert status == 201 and flight["accepted_samples"] == MAX_ROWS, flight
        assert abs(flight["apogee_altitude_m"] - 1960) < 0.1, flight
        assert upload(log + "x\n", **layout)[1].get("code") == "too_many_rows"


def check_longest_search():
    """Each line is as long as a row may be, and is split in all three ways."""
    for cells in [",", "a,", "\t;,", "É\tÉ;É,", "İ\tİ;İ,"]:
        log = (cells * ((1 << 20) // len(cells.encode()) - 50) + "x\n") * 32
        for layout in [{}, dict(time_column="1", reading_column="2")]:
            status, reply = upload(log, **layout)
            assert (status, reply.get("code")) == (422, "no_header"), reply


server = subprocess.Popen(
    [os.environ["PROGRAM"]], env={**os.environ, "ADMIN_TOKEN": TOKEN}, stdout=subprocess.PIPE, text=True
)
try:
    assert server.stdout.readline().startswith("ready")
    check_largest_flight()
    check_downloads_in_turn_and_together()
    check_uneven_times()
    check_longest_level_stretch()
    check_refusals()
    check_longest_restart()
    check_largest_own_files()
    check_longest_search()
finally:
    server.terminate()
    server.wait()
