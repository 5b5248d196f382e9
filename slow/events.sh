#!/bin/sh
# Has four full forms report events on nearly every day. It's too slow for the gate. Run it from the project's top.
set -e
stet build
DATA=$(mktemp -d)
trap 'rm -rf "$DATA"' EXIT
DATA=$DATA PORT=${PORT:-8480} PROGRAM=tmp/main kit/bin/with-database python3 test/two_servers.py events
