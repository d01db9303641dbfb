#!/bin/sh
# Runs README.md's rollout that halts, and the run that finishes it.
set -e

demo="$(dirname "$0")/../demo"
cp -r "$demo/databases" databases

code=0
"$PROGRAM" "$demo/waves.json" databases --troubles "$demo/bad_release.json" > report 2> progress || code=$?
diff "$demo/halted_report.txt" report
[ "$code" = 3 ]
[ "$(grep -c Halted progress)" -eq 1 ]
for name in acme birch ember; do cmp "$demo/databases/$name.json" "databases/$name.json"; done

code=0
"$PROGRAM" "$demo/waves.json" databases > report 2> progress || code=$?
[ "$code" = 3 ]
grep -qF 'At version 5: 6 of 7. Hand repairs: 1.' report
[ "$(cat report progress | grep -c Halted)" -eq 0 ]
