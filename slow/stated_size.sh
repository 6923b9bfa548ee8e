#!/bin/sh
# Runs test/stated_size.py on books of invoices and payments, in a database of its own.
# Start it from the project's top, after `stet build`.
set -eu
data=$(mktemp -d)
trap 'rm -rf "$data"' EXIT
unset DATABASE_URL
DATA=$data PROGRAM=tmp/main PORT=${PORT:-8099} kit/bin/with-database test/stated_size.py invoices
