#!/usr/bin/env python3
"""Holds a sheet still once it has begun, while a record takes one of its labels and loses it again.

A scene can't choose that moment. The quarry is large enough that the two don't conflict merely by
sharing a page of an index.
"""
import os
import subprocess
import time
from concurrent.futures import ThreadPoolExecutor
from contextlib import contextmanager

from server import call, request
from sheets import FIELD, HEADER, empty_quarry, pairs, send


@contextmanager
def taxa_locked():
    """A field sheet reads the taxa, and a correction doesn't. Gives a way to wait for a reader."""
    command = ["psql", "-XAtq", os.environ["DATABASE_URL"]]
    with subprocess.Popen(command, stdin=subprocess.PIPE, stdout=subprocess.PIPE, text=True) as psql:

        def ask(statements):
            print(statements, file=psql.stdin, flush=True)
            return psql.stdout.readline().strip()

        def wait_for_reader():
            for _ in range(400):
                if ask("select count(*) from pg_locks where relation = 'taxon'::regclass and not granted;") != "0":
                    return
                time.sleep(0.05)
            raise TimeoutError("the sheet never read the taxa")

        ask("begin; lock table taxon; select 1;")
        yield wait_for_reader


def check_race(token, column, row, path=None):
    """The record is corrected to the row's label, or without a path is logged under it."""
    label = row.split(",")[HEADER.split(",").index(column)]
    with ThreadPoolExecutor() as pool:
        with taxa_locked() as wait_for_reader:
            sheet = pool.submit(request, token, "POST", FIELD, HEADER + row)
            wait_for_reader()
            if path:
                assert request(token, "PATCH", path, {"label": label})[0] == 200
            else:
                slab = {"label": label, "bed_id": 1, "volume_cm3": 1000}
                added = call(token, "POST", "/slabs", slab)
                path = f"/slabs/{added['id']}"
            assert request(token, "PATCH", path, {"label": f"Was {label}"})[0] == 200

        status, reply = sheet.result()

    assert status == 400, reply
    [problem] = reply["problems"]
    assert problem["column"] == column and f"Was {label}" in problem["error"]


with empty_quarry() as token:
    send(token, "logged", FIELD, pairs("S"))
    check_race(token, "slab", "A,New,1000,,", "/slabs/5000")
    check_race(token, "specimen", "A,S0,1000,New,", "/specimens/5000")
    check_race(token, "slab", "A,Other,1000,,")
