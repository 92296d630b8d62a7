#!/bin/sh
# Runs test/clock.stet as an optimized build, with as many floods as the server has room for.
# Start it in an empty folder, with a free PORT.
set -e
here=$PWD
cd "$(dirname "$0")/.."
stet build test/clock.stet -o "$here/clock"
cd "$here"
FLOODS=1990 ./clock
