#!/bin/sh
# Runs test/full_sheets.py with all 10,000 rows in the sheet that's sent among other writes. That
# sheet gets 503 on a machine that can't log it in the 10 seconds for which writes are held back.
set -eu
cd "$(dirname "$0")/.."
stet build

# The script empties its database, so it gets one of its own.
unset DATABASE_URL
DATA=$(mktemp -d)
trap 'rm -r "$DATA"' EXIT
export DATA PORT="${PORT:-8081}"
URL=http://127.0.0.1:$PORT PROGRAM=tmp/main RACING_ROWS=10000 kit/bin/with-database test/full_sheets.py
