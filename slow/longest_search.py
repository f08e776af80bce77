#!/usr/bin/env python3
"""Has the built server look for a table in lines that are as long as a row may be, and split in all three ways.

It can take over a minute, so the gate doesn't run it. After `stet build`, run:

    PORT=8080 PROGRAM=tmp/main kit/bin/with-database slow/longest_search.py
"""
import sys
from pathlib import Path

sys.path.append(str(Path(__file__).resolve().parent.parent / "test"))
from built_server import server, upload

with server():
    for cells in [",", "a,", "\t;,", "É\tÉ;É,", "İ\tİ;İ,"]:
        log = (cells * ((1 << 20) // len(cells.encode()) - 50) + "x\n") * 32
        for layout in [{}, dict(time_column="1", reading_column="2")]:
            status, reply = upload(log, **layout)
            assert (status, reply.get("code")) == (422, "no_header"), reply
