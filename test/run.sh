#!/bin/sh
# Tries the built program, $PROGRAM. It runs in an empty folder.
set -e
export TZ=UTC
examples=$(dirname "$0")/../examples

"$PROGRAM" replay "$examples/ward.json" "$examples/day.jsonl" --accept-all > day.journal
test "$(grep -c '"type":"visited"' day.journal)" = 3
