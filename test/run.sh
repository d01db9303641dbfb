#!/bin/sh
# Runs the demo through the built program, $PROGRAM, in an empty folder.
set -e

demo="$(dirname "$0")/../demo"
cp -r "$demo/databases" databases

code=0
"$PROGRAM" "$demo/plan.json" databases --troubles "$demo/troubles.json" \
  --lock-timeout 200ms --reply-timeout 2s --revisit-after 500ms > report 2> progress || code=$?
diff "$demo/report.txt" report
[ "$code" = 3 ]
grep -q 'acme: set aside' progress
cmp "$demo/databases/grove.json" databases/grove.json

# With the same troubles, ember's repair is still asked for.
code=0
"$PROGRAM" "$demo/plan.json" databases --troubles "$demo/troubles.json" > report 2> progress || code=$?
[ "$code" = 3 ]
grep -qF "an earlier run didn't finish its rollback" report
grep -qF 'or restore version 1 by hand' report
grep -qF 'At version 5: 4 of 7. Hand repairs: 2.' report

# Once the troubles are over, a third run finishes all but the database that disagrees.
code=0
"$PROGRAM" "$demo/plan.json" databases > report 2> progress || code=$?
[ "$code" = 3 ]
grep -qF 'At version 5: 6 of 7. Hand repairs: 1.' report
