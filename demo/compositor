#!/bin/sh
# A stand-in for a compositor. It crashes on a workspace with no columns, and otherwise runs for two
# seconds.
set -e
if grep -q '"columns": 0' "$UNLOOP_SESSION"; then
  ulimit -c 0
  kill -FPE $$
fi
sleep 2
