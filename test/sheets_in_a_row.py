#!/usr/bin/env python3
"""Sends the built server one full sheet after another, and holds each to 10 seconds.

Set SEED to draw other sheets.
"""
import os
import random
import time
from concurrent.futures import ThreadPoolExecutor

from server import call, psql, request
from sheets import FIELD, HEADER, ROWS, empty_quarry, pairs, send

MOST_SECONDS = 10


def in_time(step, *arguments):
    started = time.monotonic()
    result = step(*arguments)
    assert time.monotonic() - started < MOST_SECONDS
    return result


def stop_autovacuum():
    """It would change Postgres's plans at a moment that no test can choose."""
    for table in ["slab", "specimen"]:
        psql(f"alter table {table} set (autovacuum_enabled = off)")


def barren(prefix, count=ROWS):
    return "".join(f"A,{prefix}{n},1000,,\n" for n in range(count))


def check_barren_after_pairs(token, slabs):
    stop_autovacuum()
    rows = "".join(f"A,S{n // 2 % slabs},1000,b{n},b{n ^ 1}\n" for n in range(ROWS))
    assert send(token, f"pairs on {slabs} slabs", FIELD, HEADER + rows) == [slabs, ROWS, ROWS // 2]
    assert in_time(send, token, "barren", FIELD, HEADER + barren("W")) == [ROWS, 0, 0]
    [unit] = call(token, "GET", "/reports/abundance")["units"]
    assert (unit["volume_cm3"], unit["specimens"]) == (1000 * (slabs + ROWS), ROWS // 2)


def check_writes_beside_barren(token):
    with ThreadPoolExecutor() as pool:
        sheet = pool.submit(send, token, "barren, among other writes", FIELD, HEADER + barren("X"))
        number = 0
        while not sheet.done():
            number += 1
            slab = {"label": f"Quick {number}", "bed_id": 1, "volume_cm3": 1}
            assert in_time(request, token, "POST", "/slabs", slab)[0] == 201
            time.sleep(0.5)
        assert sheet.result() == [ROWS, 0, 0]


def check_after_a_lost_sheet(token, per_slab):
    """Two tries that are rolled back leave large tables, whose statistics say they're empty."""
    stop_autovacuum()
    psql(f"""
        begin;
        insert into slab (label, bed_id, volume_cm3, logged_by)
        select n, 1, 1000, 1 from generate_series(1, {2 * ROWS}) n;
        insert into specimen (label, slab_id, logged_by) select label, id, 1 from slab;
        rollback;
        analyze slab, specimen""")
    counts = in_time(send, token, "after a lost sheet", FIELD, pairs("S", per_slab))
    assert counts == [ROWS // per_slab, ROWS, ROWS // 2]


def draw_sheet(rng, prefix, specimens, logged_slabs):
    """Returns a description, a full sheet and its counts. Rows with no specimen are barren slabs."""
    paired = rng.choice([0, min(specimens, 10), specimens, specimens])
    slabs = [f"{prefix}{n}" for n in range(rng.choice([1, 2, 3, 10, 30, 100, ROWS]))]
    if logged_slabs and rng.random() < 0.3:
        slabs = sorted(logged_slabs)[: len(slabs)]

    on_slab = rng.choices(slabs, k=specimens)
    is_in_order = rng.random() < 0.3
    if is_in_order:
        on_slab.sort()

    rows = "".join(
        f"A,{slab},1000,{prefix}{n},{f'{prefix}{n ^ 1}' if n < paired else ''}\n"
        for n, slab in enumerate(on_slab)
    )
    new_slabs = len(set(on_slab) - logged_slabs) + ROWS - specimens
    logged_slabs.update(on_slab)
    what = f"{specimens} on {len(set(on_slab))} slabs, {paired} paired, in order: {is_in_order}"
    sheet = HEADER + rows + barren(f"{prefix}barren ", ROWS - specimens)
    return what, sheet, [new_slabs, specimens, paired // 2]


def check_drawn_sheets(token, rng):
    """Rich and poor sheets take turns, so that neither looks like what Postgres has seen."""
    stop_autovacuum()
    logged_slabs = set()
    for number, specimens in enumerate([ROWS, rng.choice([0, 10, 100, 1_000])] * 2):
        what, sheet, counts = draw_sheet(rng, f"{number}.", specimens, logged_slabs)
        assert in_time(send, token, what, FIELD, sheet) == counts
        if rng.random() < 0.2:
            psql(f"{rng.choice(['vacuum', 'analyze', 'vacuum analyze'])} slab, specimen")


for per_slab in [1, ROWS]:
    with empty_quarry() as token:
        check_after_a_lost_sheet(token, per_slab)

rng = random.Random(os.environ.get("SEED", "3"))
for _ in range(2):
    with empty_quarry() as token:
        check_drawn_sheets(token, rng)

for slabs in [40, 1, 2, 5, 20]:
    with empty_quarry() as token:
        check_barren_after_pairs(token, slabs)
        if slabs == 40:
            check_writes_beside_barren(token)
