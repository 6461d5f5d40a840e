#!/usr/bin/env python3
"""Sends the built server full sheets, in the states of the database that once made them slow.

Set SPECIMENS to try another size of quarry. RACING_ROWS is the size of the sheet that's sent among
other writes, and slow/slowest_sheet.sh makes that a full one.
"""
import os
import time
from concurrent.futures import ThreadPoolExecutor

from server import call, psql, request
from sheets import FIELD, HEADER, ROWS, empty_quarry, pairs, send

SPECIMENS = int(os.environ.get("SPECIMENS", 100_000))
RACING_ROWS = int(os.environ.get("RACING_ROWS", ROWS // 2))


def with_taxon(sheet, taxon):
    header, *rows = sheet.splitlines()
    return f"{header},taxon\n" + "".join(f"{row},{taxon}\n" for row in rows)


def names(prefix, taxon):
    return "specimen,taxon\n" + "".join(f"{prefix}{n},{taxon}\n" for n in range(ROWS))


def check_both_sheets(token, prefix, per_slab):
    sheet = pairs(prefix, per_slab)
    assert send(token, "logged", FIELD, sheet) == [ROWS // per_slab, ROWS, ROWS // 2]
    assert send(token, "logged again", FIELD, sheet) == [0, 0, 0]
    path = "/sheets/identifications?replace=true"
    assert send(token, "identified", path, names(prefix, "Marrella")) == [ROWS, 0]
    assert send(token, "replaced", path, names(prefix, "Ottoia")) == [0, ROWS]


def check_taxon_column(token, prefix, per_slab):
    sheet = with_taxon(pairs(prefix, per_slab), "Marrella")
    assert send(token, "logged with taxa", FIELD, sheet) == [ROWS // per_slab, ROWS, ROWS // 2, ROWS]
    assert send(token, "logged with taxa again", FIELD, sheet) == [0, 0, 0, 0]


def check_largest_bodies(token):
    for filler, status in [("\n", 200), (",", 200), ("x", 400), ('"', 400)]:
        sheet = HEADER.ljust(2_000_000, filler)
        assert request(token, "POST", FIELD, sheet)[0] == status
        assert request(token, "POST", FIELD, sheet + filler)[0] == 413

    accents = "\u0301" * 499_000 + "\u0316" * 499_000
    _, reply = request(token, "POST", FIELD, f"{HEADER}A,{accents},1,,")
    assert reply["problems"][0]["column"] == "slab"


def check_among_quick_writes(token):
    """Long labels make this about the slowest sheet, and each of these writes conflicts with it."""
    slowest = with_taxon(pairs("é" * 28, count=RACING_ROWS), "Ottoia")
    with ThreadPoolExecutor() as pool:
        sheet = pool.submit(send, token, "logged among other writes", FIELD, slowest)
        number = 0
        while not sheet.done():
            number += 1
            specimen = {"label": f"Quick {number}", "slab_id": 1}
            assert request(token, "POST", "/specimens", specimen)[0] == 201
            time.sleep(0.2)
        assert sheet.result() == [RACING_ROWS, RACING_ROWS, RACING_ROWS // 2, RACING_ROWS]


def check_server(token):
    for name in ["Marrella", "Ottoia"]:
        call(token, "POST", "/taxa", {"name": name, "rank": "species"})

    print("With the statistics of a quarry that has one slab:")
    first = HEADER + "".join(f"A,First,1000,First {n},\n" for n in range(30))
    assert send(token, "30 rows", FIELD, first) == [1, 30, 0]
    psql("vacuum analyze slab, specimen")
    check_both_sheets(token, "S", per_slab=1)
    check_taxon_column(token, "SN", per_slab=1)
    check_largest_bodies(token)

    print(f"With {SPECIMENS} more specimens, crowded on 20 slabs:")
    psql(f"""
        insert into specimen (label, slab_id, logged_by)
        select 'ROM ' || n, 1 + n % 20, 1 from generate_series(1, {SPECIMENS}) n""")
    check_both_sheets(token, "L", per_slab=100)
    check_taxon_column(token, "LN", per_slab=100)
    check_among_quick_writes(token)

    started = time.monotonic()
    found = call(token, "GET", f"/specimens?label=rom+{SPECIMENS}")["items"]
    print(f"one label: {time.monotonic() - started:.3f} s")
    assert [specimen["label"] for specimen in found] == [f"ROM {SPECIMENS}"]


with empty_quarry() as token:
    check_server(token)
