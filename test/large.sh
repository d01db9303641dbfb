#!/bin/sh
# Migrates 3,000 customers on 1,000 servers, with far more jobs than the program may open files.
set -e

mkdir databases
awk 'BEGIN {
  printf "{\"steps\": ["
  for (i = 1; i <= 2; i++)
    printf "%s{\"name\": \"s%d\", \"up\": \"up\", \"down\": \"down\"}", (i > 1 ? "," : ""), i
  printf "], \"servers\": ["
  for (i = 1; i <= 1000; i++) {
    printf "%s{\"name\": \"v%d\", \"slots\": 2, \"customers\": [", (i > 1 ? "," : ""), i
    for (j = 1; j <= 3; j++) {
      printf "%s\"c%d-%d\"", (j > 1 ? "," : ""), i, j
      file = "databases/c" i "-" j ".json"
      print "{\"history\": []}" > file
      close(file)
    }
    printf "]}"
  }
  print "]}"
}' > plan.json

ulimit -n 256
"$PROGRAM" plan.json databases --jobs 2000 > report 2> progress
grep -qF 'At version 2: 3000 of 3000. Hand repairs: 0.' report
[ "$(grep -l '"s2"' databases/*.json | wc -l)" -eq 3000 ]

# A third step is irreversible, and a fourth fails everywhere, so every customer gets a repair.
more='{"name": "s3", "up": "up", "irreversible": true}, {"name": "s4", "up": "up", "down": "down"}'
sed "s/], \"servers\"/, $more&/" plan.json > longer.json
failure='[{"on": "apply", "step": "s4", "effect": {"error": "no"}}]'
echo "{$(ls databases | sed "s/\(.*\)\.json/\"\1\": $failure/" | paste -sd, -)}" > fails.json

# With a wave for each customer, the first fails, and all the others are read and held back.
waves=$(ls databases | sed 's/\(.*\)\.json/{"name": "\1", "customers": ["\1"]}/' | paste -sd, -)
{ echo "{\"waves\": [$waves],"; cut -c2- longer.json; } > waves.json
cp -r databases in_waves
code=0
"$PROGRAM" waves.json in_waves --jobs 2000 --troubles fails.json > report 2> progress || code=$?
[ "$code" = 3 ]
grep -qF '1 of 1 missed the target. Held back: 2999.' report
[ "$(grep -l '"s3"' in_waves/*.json | wc -l)" -eq 1 ]

expect_all_repairs() {
  code=0
  "$PROGRAM" longer.json databases --jobs 2000 "$@" > report 2> progress || code=$?
  [ "$code" = 3 ]
  grep -qF 'Hand repairs: 3000.' report
  [ "$(grep -c "couldn't be saved" progress)" -eq 0 ]
}

expect_all_repairs --troubles fails.json
expect_all_repairs --target 0
[ "$(grep -c 'an earlier run' report)" -eq 3000 ]

# A thousand are named and finish, and the others' repairs stay open.
cp -r databases by_name
code=0
"$PROGRAM" longer.json by_name --jobs 2000 $(seq -f '--only c%g-2' 1000) > report 2> progress || code=$?
[ "$code" = 3 ]
grep -qF 'At version 4: 1000 of 1000 named. Hand repairs: 2000.' report
[ "$(grep -l '"s4"' by_name/*.json | wc -l)" -eq 1000 ]
[ "$(ls by_name/open-repairs | wc -l)" -eq 2000 ]

"$PROGRAM" longer.json databases --jobs 2000 --target 3 > report 2> progress
[ -z "$(ls databases/open-repairs)" ]
