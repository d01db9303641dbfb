#!/bin/sh
# Runs README.md's examples of --only.
set -e

demo="$(dirname "$0")/../demo"
cp -r "$demo/databases" databases

code=0
"$PROGRAM" "$demo/waves.json" databases --only birch > report 2> progress || code=$?
[ "$code" = 1 ]
grep -qF '2 of 2 missed the target, counting 2 that --only skipped. Held back: 1.' report
diff -r "$demo/databases" databases

"$PROGRAM" "$demo/plan.json" databases --only birch --only fjord > report 2> progress
grep -qF 'At version 5: 2 of 2 named. Hand repairs: 0.' report
diff -r -x birch.json -x fjord.json "$demo/databases" databases

cp "$demo/databases/birch.json" databases
"$PROGRAM" "$demo/waves.json" databases --only birch --only fjord --only cobalt > report 2> progress
grep -qF 'At version 5: 3 of 3 named. Hand repairs: 0.' report
