#!/usr/bin/env python3
"""Sends the built server full sheets, in the states of the database that once made them slow.

Set SPECIMENS to try another size of quarry.
"""
import json
import os
import subprocess
import sys
import time
import urllib.error
import urllib.request
from concurrent.futures import ThreadPoolExecutor
from contextlib import contextmanager

SPECIMENS = int(os.environ.get("SPECIMENS", 100_000))
ROWS = 10_000
ADMIN_TOKEN = "the administrator's token for this script"
FIELD = "/sheets/field"
HEADER = "bed,slab,volume_cm3,specimen,other_half\n"


def call(token, path, body=None, method=None):
    is_sheet = isinstance(body, str)
    request = urllib.request.Request(
        os.environ["URL"] + path,
        method=method,
        data=None if body is None else (body if is_sheet else json.dumps(body)).encode(),
        headers={
            "Authorization": f"Bearer {token}",
            "Content-Type": "text/csv" if is_sheet else "application/json",
        },
    )
    try:
        reply = urllib.request.urlopen(request, timeout=120)
    except urllib.error.HTTPError as refusal:
        reply = refusal
    with reply:
        text = reply.read()
        return reply.status, json.loads(text) if text.startswith(b"{") else None


def psql(statements):
    command = ["psql", "-Xq", os.environ["DATABASE_URL"], "-c", statements]
    subprocess.run(command, check=True)


def sign_up():
    for _ in range(600):
        try:
            call(ADMIN_TOKEN, "/accounts", {"name": "Ann", "roles": ["collector", "specialist"]})
            return call(ADMIN_TOKEN, "/accounts/1/token", {})[1]["token"]
        except OSError:
            time.sleep(0.1)
    sys.exit("the server didn't start")


@contextmanager
def empty_quarry():
    """Runs the server on an emptied database with just the bed A, and gives a member's token."""
    psql("set client_min_messages = error; drop schema public cascade; create schema public")
    settings = {**os.environ, "ADMIN_TOKEN": ADMIN_TOKEN}
    server = subprocess.Popen([os.environ["PROGRAM"]], env=settings)
    try:
        token = sign_up()
        call(token, "/beds", {"name": "A", "base_mm": 0, "top_mm": 10})
        yield token
    finally:
        server.terminate()
        server.wait()


def pairs(prefix, per_slab=1):
    rows = (f"A,{prefix}{n // per_slab},1000,{prefix}{n},{prefix}{n ^ 1}\n" for n in range(ROWS))
    return HEADER + "".join(rows)


def with_taxon(sheet, taxon):
    header, *rows = sheet.splitlines()
    return f"{header},taxon\n" + "".join(f"{row},{taxon}\n" for row in rows)


def names(prefix, taxon):
    return "specimen,taxon\n" + "".join(f"{prefix}{n},{taxon}\n" for n in range(ROWS))


def send(token, what, path, sheet):
    """A sheet that takes over 30 seconds is stopped by the server, and so fails here."""
    started = time.monotonic()
    status, reply = call(token, path, sheet)
    print(f"{what}: {time.monotonic() - started:.2f} s")
    assert status == 200, reply
    return list(reply.values())


def check_both_sheets(token, prefix, per_slab):
    sheet = pairs(prefix, per_slab)
    assert send(token, "logged", FIELD, sheet) == [ROWS // per_slab, ROWS, ROWS // 2]
    assert send(token, "logged again", FIELD, sheet) == [0, 0, 0]
    path = "/sheets/identifications?replace=true"
    assert send(token, "identified", path, names(prefix, "Marrella")) == [ROWS, 0]
    assert send(token, "replaced", path, names(prefix, "Ottoia")) == [0, ROWS]


def check_taxon_column(token, prefix, per_slab):
    sheet = with_taxon(pairs(prefix, per_slab), "Marrella")
    assert send(token, "logged with taxa", FIELD, sheet) == [ROWS // per_slab, ROWS, ROWS // 2, ROWS]
    assert send(token, "logged with taxa again", FIELD, sheet) == [0, 0, 0, 0]


def check_largest_bodies(token):
    for filler, status in [("\n", 200), (",", 200), ("x", 400), ('"', 400)]:
        sheet = HEADER.ljust(2_000_000, filler)
        assert call(token, FIELD, sheet)[0] == status
        assert call(token, FIELD, sheet + filler)[0] == 413

    accents = "\u0301" * 499_000 + "\u0316" * 499_000
    assert call(token, FIELD, f"{HEADER}A,{accents},1,,")[1]["problems"][0]["column"] == "slab"


def check_among_quick_writes(token):
    """Long labels make this about the slowest sheet, and each of these writes conflicts with it."""
    slowest = with_taxon(pairs("é" * 28), "Ottoia")
    with ThreadPoolExecutor() as pool:
        sheet = pool.submit(send, token, "logged among other writes", FIELD, slowest)
        number = 0
        while not sheet.done():
            number += 1
            assert call(token, "/specimens", {"label": f"Quick {number}", "slab_id": 1})[0] == 201
            time.sleep(0.2)
        assert sheet.result() == [ROWS, ROWS, ROWS // 2, ROWS]


def check_server(token):
    for name in ["Marrella", "Ottoia"]:
        call(token, "/taxa", {"name": name, "rank": "species"})

    print("With the statistics of a quarry that has one slab:")
    first = HEADER + "".join(f"A,First,1000,First {n},\n" for n in range(30))
    assert send(token, "30 rows", FIELD, first) == [1, 30, 0]
    psql("vacuum analyze slab, specimen")
    check_both_sheets(token, "S", per_slab=1)
    check_taxon_column(token, "SN", per_slab=1)
    check_largest_bodies(token)

    print(f"With {SPECIMENS} more specimens, crowded on 20 slabs:")
    psql(f"""
        insert into specimen (label, slab_id, logged_by)
        select 'ROM ' || n, 1 + n % 20, 1 from generate_series(1, {SPECIMENS}) n""")
    check_both_sheets(token, "L", per_slab=100)
    check_taxon_column(token, "LN", per_slab=100)
    check_among_quick_writes(token)

    started = time.monotonic()
    found = call(token, f"/specimens?label=rom+{SPECIMENS}")[1]["items"]
    print(f"one label: {time.monotonic() - started:.3f} s")
    assert [specimen["label"] for specimen in found] == [f"ROM {SPECIMENS}"]


if __name__ == "__main__":
    with empty_quarry() as token:
        check_server(token)
