#!/bin/sh
# Runs the built program, $PROGRAM, on the demo. It starts in an empty folder.
set -eu

plan="$(dirname "$0")/../demo/school.json"

"$PROGRAM" allergens "$plan" > out
grep -q '^Pesto pasta  *milk, tree nut, wheat$' out
grep -q '^Roast chicken  *wheat, and UNKNOWN: no information for stock cubes$' out

"$PROGRAM" solve "$plan" --csv > menu.csv
"$PROGRAM" check "$plan" menu.csv
