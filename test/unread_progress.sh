#!/bin/sh
# Progress goes to a pipe that's full and that nobody reads, as under a pager.
set -e

demo="$(dirname "$0")/../demo"
mkfifo progress
exec 3<> progress
dd if=/dev/zero of=progress bs=1 oflag=nonblock 2> /dev/null || true

start() {
  "$PROGRAM" "$demo/plan.json" databases "$@" > report 2> progress &
  run=$!
}

# Both runs end with a hand repair to do. One that hangs is killed.
expect_end() {
  timeout 30 tail --pid=$run -f /dev/null || kill -KILL $run
  code=0
  wait $run || code=$?
  [ "$code" = 3 ]
}

# The run still ends, with the same report.
cp -r "$demo/databases" databases
start --troubles "$demo/troubles.json" --lock-timeout 200ms --reply-timeout 2s --revisit-after 500ms
expect_end
diff "$demo/report.txt" report

# A second interrupt still stops a run, and there's a report.
cp "$demo/databases/acme.json" databases
echo '{"acme": [{"on": "apply", "step": "add_cents", "effect": {"slow": 100000}}]}' > slow.json
start --troubles slow.json --reply-timeout 2m
timeout 20 sh -c 'until grep -q create_invoices databases/acme.json; do sleep 0.1; done' || true
for _ in 1 2; do sleep 1; kill -TERM $run; done
expect_end
grep -qF 'step 2 (add_cents) may or may not have been applied' report
