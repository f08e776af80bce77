#!/usr/bin/env python3
"""Sends the largest logs that are allowed through the built server, and some that are too large."""
import csv
import json
from concurrent.futures import ThreadPoolExecutor

from built_server import HEADER, MAX_BODY, MAX_ROWS, call, row, server, upload


def check_largest_flight():
    log = HEADER + "".join(map(row, range(MAX_ROWS)))
    assert 0.95 * MAX_BODY < len(log) < MAX_BODY, len(log)
    status, flight = upload(log)
    assert status == 201 and flight["accepted_samples"] == MAX_ROWS, flight
    assert abs(flight["apogee_altitude_m"] - 1960) < 0.1, flight

    status, sheet = call("GET", f"/flights/{flight['id']}/sheet")
    rows = list(csv.DictReader(sheet.splitlines()))
    assert status == 200 and [float(r["time_s"]) for r in rows] == [i / 1000 for i in range(MAX_ROWS)]
    assert [float(r["time_s"]) for r in rows if r["apogee"]] == [flight["apogee_time_s"]]

    assert json.loads(call("GET", "/flights?motor_class=J")[1])["items"] == [flight]
    assert call("DELETE", f"/flights/{flight['id']}")[0] == 204


def row_after_long_wait(hundredths):
    """Liftoff at 0 s, and an apogee of 550 m at 11 s."""
    t = hundredths / 100
    altitude = 0 if t < 0 else 50 * t * t if t < 1 else 550 - 5 * (t - 11) ** 2 if t < 12 else 545 - 10 * (t - 12)
    return f"{t:.2f},{101325 * (1 - altitude / 44330.77) ** 5.255876:.0f},\n"


def check_downloads_in_turn_and_together():
    times = range(6001 - MAX_ROWS, 6001)
    status, flight = upload(HEADER + "".join(map(row_after_long_wait, times)))
    assert status == 201, flight
    assert abs(flight["apogee_altitude_m"] - 550) <= 1 and abs(flight["apogee_time_s"] - 11) <= 0.2, flight

    def download(_):
        return call("GET", f"/flights/{flight['id']}/sheet")

    replies = list(map(download, range(5)))
    with ThreadPoolExecutor(8) as pool:
        replies += pool.map(download, range(8))
    assert [status for status, _ in replies] == [200] * 13
    assert len(set(replies)) == 1

    rows = list(csv.DictReader(replies[0][1].splitlines()))
    assert [r["time_s"] for r in rows] == [f"{hundredths / 100:.2f}" for hundredths in times]
    assert [float(r["time_s"]) for r in rows if r["apogee"]] == [flight["apogee_time_s"]]


def check_refusals():
    for log, expected in [
        (HEADER + "x\n" * (MAX_ROWS + 1), (413, "too_many_rows")),
        (HEADER + "0,101325,\n" * MAX_ROWS, (422, "too_few_samples")),
        (HEADER + "\n" * (MAX_BODY - 1000), (422, "too_few_samples")),
        (HEADER + "#\n" * (MAX_BODY // 2 - 1000), (422, "too_few_samples")),
        ("," * (MAX_BODY - 1000), (422, "no_header")),
    ]:
        status, reply = upload(log)
        assert (status, reply.get("code")) == expected, reply
        assert status != 413 or reply["error"] == "The log has over 500000 rows.", reply


def check_size_of_whole_upload():
    """The form's other parts count toward the 32 MiB."""
    log = "time_s,pressure_pa\n" + "".join(map(row_after_long_wait, range(-6000, 6001, 10))).replace(",\n", "\n")
    status, flight = upload(log.ljust(MAX_BODY - 1000, "\n"))
    assert status == 201 and abs(flight["apogee_altitude_m"] - 550.01) <= 0.02, flight
    assert upload(log.ljust(MAX_BODY, "\n"))[0] == 413


def check_longest_restart():
    """Every row but the first two and the last goes back in time."""
    behind = "".join(map(row, range(MAX_ROWS - 3)))
    status, reply = upload(HEADER + row(MAX_ROWS) + row(MAX_ROWS + 1) + behind + row(MAX_ROWS + 2))
    assert (status, reply.get("code")) == (422, "clock_restarted") and "line 4." in reply["error"], reply


with server():
    check_largest_flight()
    check_downloads_in_turn_and_together()
    check_refusals()
    check_size_of_whole_upload()
    check_longest_restart()
