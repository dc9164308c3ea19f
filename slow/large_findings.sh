#!/bin/sh
# Runs test/large_finding.py at more sizes than the gate has time for, on a database of its own.
# It takes about six minutes.
set -eu
cd "$(dirname "$0")/.."
data=$(mktemp -d)
trap 'rm -rf "$data"' EXIT
stet build
unset DATABASE_URL
DATA=$data PROGRAM=$PWD/tmp/main PORT=${PORT:-8080} \
  kit/bin/with-database test/large_finding.py 500x50 100x250 1000x40 1000x200
