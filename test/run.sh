#!/bin/sh
# Runs the built program, $PROGRAM, in an empty folder.
set -e

cat > plan.json <<'END'
{"steps": [{"name": "users", "up": "CREATE TABLE users ()", "down": "DROP TABLE users"}],
 "servers": [{"name": "east", "customers": ["ann"]}]}
END
mkdir db
echo '{"history": []}' > db/ann.json

"$PROGRAM" plan.json db > out
grep -q 'ann  *east  *0  *1  upgraded' out
grep -q 'CREATE TABLE users' db/ann.json
