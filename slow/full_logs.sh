#!/bin/sh
# Runs test/largest.py with the longest log on each of a page of 100 units, which takes over a minute.
set -eu
cd "$(dirname "$0")/.."
stet build
DATA=$(mktemp -d)
trap 'rm -rf "$DATA"' EXIT
PORT=${PORT:-8093}
export DATA PORT PROGRAM=tmp/main URL="http://127.0.0.1:$PORT"
sh kit/bin/with-database python3 test/largest.py --full-logs
