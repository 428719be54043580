#!/bin/sh
# Runs test/largest.py at the other limits too: 100,000 points, and a file of nearly 4 GiB.
# PROGRAM is the built server's full path, and PORT is a free port.
set -e
script="$(cd "$(dirname "$0")/../test" && pwd)/largest.py"
DATA="$(mktemp -d)"
trap 'rm -rf "$DATA"' EXIT
DATA="$DATA" POINTS=100000 PAYLOAD_BYTES=4280 "$script"
