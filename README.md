# migrate

Walks many customer databases from their differing versions to one target, several at a time. It
reads each database's history and applies the missing steps. A busy database is set aside and
revisited, and one whose step fails is walked back. At the end it reports every customer's version,
and what has to be repaired by hand.

It comes with a stand-in driver, which keeps each database's history in a file and runs no SQL. A
real driver would implement the port in src/driver.stet.

## Try it
`stet build` writes the program to tmp/main. It changes the databases, so give it a copy:

    cp -r demo/databases tmp/databases
    tmp/main demo/plan.json tmp/databases --troubles demo/troubles.json \
      --lock-timeout 200ms --reply-timeout 2s --revisit-after 500ms

Progress goes to standard error. The report, which is in full in demo/report.txt, begins:

    CUSTOMER  SERVER  FROM  NOW  RESULT
    acme      east       0    5  upgraded
    birch     east       2    5  upgraded
    cobalt    east       3    3  rolled back: step 5 (unique_number) failed: duplicate key
    delta     east       5    5  already at the target
    ember     west       1    3  rollback stopped at an irreversible step
    fjord     west       3    5  upgraded
    grove     west       ?    ?  history disagrees, left alone

`--help` lists the options, which include `--target`, `--jobs` and `--tries`. Ctrl-C lets the
databases that are under way finish, and a second one stops them. Either way you get the report.

| Exit code | Meaning |
|-|-|
| 0 | Every customer is at the target. |
| 1 | Some aren't, but none needs a hand repair. |
| 2 | It couldn't start, and changed nothing. |
| 3 | Hand repairs are needed. |
| 4 | It ran, but the report couldn't be printed. |

## Its files
demo/ has one of each.
- **The plan** lists the official `steps` in order. Version N means that the first N have been
  applied. A step has a `name`, its `up` SQL, and either its `down` SQL or `"irreversible": true`.
  Each of the `servers` has a `name`, its `customers`, and `slots`, which is how many of its
  databases may be worked on at once (1 by default).
- **A stand-in database** is CUSTOMER.json. Its `history` has the `name` and `sql` of each step that
  it has had.
- **The troubles** are optional, and list what goes wrong for each customer. A trouble is `on` a
  `"read"`, an `"apply"` or an `"undo"`, of any step or of one `step`, always or a number of
  `times`. Its `effect` is `"busy"`, `"lost_request"`, `"lost_reply"`, `{"error": "message"}` or
  `{"slow": milliseconds}`. The first one that fits a request is used.

## What's proved
About the requests that the worker sends to any driver:
- No change is sent to a database unless the history last read from it agrees with the official
  steps.
- After a lost reply, no change is sent to that database until its history has been read again.
- No irreversible step is undone, and no step past the target is applied.
- A rollback doesn't go below the starting version, which is taken from a history that was read and
  doesn't change from one visit to the next.
- Each change is an official step, and names exactly the steps that must come before it.

About the schedule and the exit code:
- The schedule never has more turns running on a server than it has slots, and only a turn that's
  ready or running holds a slot.
- The exit code asks for a hand repair if a step is recorded as in doubt, or a rollback as given up
  on or interrupted. Recording those is only tested.

## What's only tested
- That steps aren't skipped or applied twice, that databases reach the target, and that a rollback
  goes as far as it may. These are compared with a model, and simulated with lost, late and slow
  requests.
- That the worker runs just the turns that the schedule gives it, each on the customer's own server,
  and carries each customer's progress from one visit to the next.
- That the report lists every customer, with the right version and repairs.
- Reading the files, interrupts, and the stand-in, including crashes and disk errors. On every
  change, the stand-in also checks at run time that the history is the one that the worker expects.
