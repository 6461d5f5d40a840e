#!/usr/bin/env python3
"""Sends the built server one full sheet after another, and holds each to 10 seconds."""
import time
from concurrent.futures import ThreadPoolExecutor

from full_sheets import FIELD, HEADER, ROWS, call, empty_quarry, psql, send

MOST_SECONDS = 10


def in_time(step, *arguments):
    started = time.monotonic()
    result = step(*arguments)
    assert time.monotonic() - started < MOST_SECONDS
    return result


def stop_autovacuum():
    """It would change Postgres's plans at a moment that no test can choose."""
    for table in ["slab", "specimen"]:
        psql(f"alter table {table} set (autovacuum_enabled = off)")


def barren(prefix, count=ROWS):
    return "".join(f"A,{prefix}{n},1000,,\n" for n in range(count))


def check_barren_after_pairs(token, slabs):
    stop_autovacuum()
    rows = "".join(f"A,S{n // 2 % slabs},1000,b{n},b{n ^ 1}\n" for n in range(ROWS))
    assert send(token, f"pairs on {slabs} slabs", FIELD, HEADER + rows) == [slabs, ROWS, ROWS // 2]
    assert in_time(send, token, "barren", FIELD, HEADER + barren("W")) == [ROWS, 0, 0]
    [unit] = call(token, "/reports/abundance")[1]["units"]
    assert (unit["volume_cm3"], unit["specimens"]) == (1000 * (slabs + ROWS), ROWS // 2)


def check_writes_beside_barren(token):
    with ThreadPoolExecutor() as pool:
        sheet = pool.submit(send, token, "barren, among other writes", FIELD, HEADER + barren("X"))
        number = 0
        while not sheet.done():
            number += 1
            slab = {"label": f"Quick {number}", "bed_id": 1, "volume_cm3": 1}
            assert in_time(call, token, "/slabs", slab)[0] == 201
            time.sleep(0.5)
        assert sheet.result() == [ROWS, 0, 0]


for slabs in [40, 1, 2, 5, 20]:
    with empty_quarry() as token:
        check_barren_after_pairs(token, slabs)
        if slabs == 40:
            check_writes_beside_barren(token)
