"""Runs the built server for the scripts beside this file, and calls it."""
import json
import os
import shutil
import subprocess
import sys
import time
import urllib.error
import urllib.request
from contextlib import contextmanager
from fractions import Fraction

ADMIN_TOKEN = "the administrator's token for this script"


def request(token, method, path, body=None):
    """Returns the status and any JSON, whose decimals are exact. A str is sent as a sheet."""
    is_sheet = isinstance(body, str)
    sent = urllib.request.Request(
        os.environ["URL"] + path,
        method=method,
        data=None if body is None else (body if is_sheet else json.dumps(body)).encode(),
        headers={
            "Authorization": f"Bearer {token}",
            "Content-Type": "text/csv" if is_sheet else "application/json",
        },
    )
    try:
        reply = urllib.request.urlopen(sent, timeout=120)
    except urllib.error.HTTPError as refusal:
        reply = refusal
    with reply:
        text = reply.read()
    return reply.status, json.loads(text, parse_float=Fraction) if text.startswith(b"{") else None


def call(token, method, path, body=None):
    """Returns the JSON of a request that has to succeed."""
    status, reply = request(token, method, path, body)
    assert 200 <= status < 300, (status, reply)
    return reply


def psql(statements):
    command = ["psql", "-Xq", "-v", "ON_ERROR_STOP=1", os.environ["DATABASE_URL"]]
    subprocess.run(command, input=statements, text=True, check=True, stdout=subprocess.DEVNULL)


def wait_until_up():
    for _ in range(600):
        try:
            if request(ADMIN_TOKEN, "GET", "/healthz")[0] == 200:
                return
        except OSError:
            pass
        time.sleep(0.1)
    sys.exit("the server didn't start")


@contextmanager
def running_server(roles):
    """Runs it on an emptied database, and gives the token of its one member, who has `roles`."""
    # Nothing else checks the server at these sizes, so a script mustn't pass by being skipped.
    if not shutil.which("psql"):
        sys.exit("this needs psql, which comes with Postgres, on the PATH")

    psql("set client_min_messages = error; drop schema public cascade; create schema public")
    settings = {**os.environ, "ADMIN_TOKEN": ADMIN_TOKEN}
    server = subprocess.Popen([os.environ["PROGRAM"]], env=settings)
    try:
        wait_until_up()
        account = call(ADMIN_TOKEN, "POST", "/accounts", {"name": "Ann", "roles": roles})
        yield call(ADMIN_TOKEN, "POST", f"/accounts/{account['id']}/token")["token"]
    finally:
        server.terminate()
        server.wait()
