#!/bin/sh
# Runs the built program, $PROGRAM, on the example. It starts in an empty folder.
set -eu
example=$(dirname "$0")/../example

"$PROGRAM" "$example/plant.json" --state state --solver false < "$example/morning.jsonl" > out
grep -qF '{"type":"mixing","line":13,"batch":"b1"' out
