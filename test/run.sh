#!/bin/sh
# Runs the built program, $PROGRAM, in an empty folder.
set -e

echo '{"steps": [], "servers": []}' > plan.json
[ "$("$PROGRAM" plan.json)" = "steps: 0, servers: 0" ]
