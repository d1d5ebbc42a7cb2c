#!/bin/sh
# Runs test/largest.py with the 1,000 finished investigations that the largest budget allows. That
# takes over a minute, so the gate leaves it out. Run `stet build` first.
cd "$(dirname "$0")/.." || exit
export PORT="${PORT:-18123}"
FINISHED=1000 PROGRAM=tmp/main URL="http://127.0.0.1:$PORT" exec python3 test/largest.py
