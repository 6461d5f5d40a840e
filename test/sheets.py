"""What the scripts that send full sheets share."""
import time
from contextlib import contextmanager

from server import call, request, running_server

ROWS = 10_000
FIELD = "/sheets/field"
HEADER = "bed,slab,volume_cm3,specimen,other_half\n"


@contextmanager
def empty_quarry():
    """Runs the server with just the bed A, and gives a member's token."""
    with running_server(["collector", "specialist"]) as token:
        call(token, "POST", "/beds", {"name": "A", "base_mm": 0, "top_mm": 10})
        yield token


def pairs(prefix, per_slab=1, count=ROWS):
    rows = (f"A,{prefix}{n // per_slab},1000,{prefix}{n},{prefix}{n ^ 1}\n" for n in range(count))
    return HEADER + "".join(rows)


def send(token, what, path, sheet):
    """A sheet that takes over 30 seconds is stopped by the server, and so fails here."""
    started = time.monotonic()
    status, reply = request(token, "POST", path, sheet)
    print(f"{what}: {time.monotonic() - started:.2f} s")
    assert status == 200, reply
    return list(reply.values())
