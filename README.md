# migrate

Walks many customer databases from their differing versions to one target, several at a time. It
reads each database's history and applies the missing steps. A busy database is set aside and
revisited, and one whose step fails is walked back. At the end it reports every customer's version,
and what has to be repaired by hand. It can roll out in waves, halt a bad release, and migrate just
the customers that you name.

It comes with a stand-in driver, which keeps each database's history in a file and runs no SQL. A
real driver would implement the port in src/driver.stet.

## Try it
`stet build` writes the program to tmp/main. It changes the databases, so give it a copy:

    cp -r demo/databases tmp/databases
    tmp/main demo/plan.json tmp/databases --troubles demo/troubles.json \
      --lock-timeout 200ms --reply-timeout 2s --revisit-after 500ms

Progress goes to standard error. The report, which is in full in demo/report.txt, begins:

    CUSTOMER  SERVER  FROM  NOW  RESULT
    acme      east       0    5  upgraded
    birch     east       2    5  upgraded
    cobalt    east       3    3  rolled back: step 5 (unique_number) failed: duplicate key
    delta     east       5    5  already at the target
    ember     west       1    3  rollback stopped at an irreversible step
    fjord     west       3    5  upgraded
    grove     west       ?    ?  history disagrees, left alone

`--help` lists the options, which include `--target`, `--jobs` and `--tries`.

| Exit code | Meaning |
|-|-|
| 0 | Every customer is at the target, or with `--only`, every named one. |
| 1 | Some aren't, but none needs a hand repair. |
| 2 | It couldn't start, and changed nothing. |
| 3 | Hand repairs are needed. |
| 4 | It ran, but the report couldn't be printed. |

## Interrupts
A first interrupt lets the databases that are under way finish, and a second one stops them. Either
way you get the report. An interrupt is a Ctrl-C, a SIGTERM or a hangup, as when the terminal is
closed. But a hangup never counts as the second, even after a Ctrl-C.

After the first, a database that's set aside is still revisited if its rollback is unfinished. So is
one with a step in doubt, but just until its history has been read. It's then `interrupted`, at its
known version, unless it's at the target or is being rolled back. Pauses, slots and `--tries` apply
as usual. Nobody else is begun or revisited, and the run doesn't wait for them. A second interrupt
stops at once, even in a pause.

## Waves and the brake
A plan may list waves, in order, as demo/waves.json does:

    "waves": [{"name": "canaries", "customers": ["fjord", "cobalt"], "may_miss": 0}]

The customers in no wave come last, together. A wave begins once everyone in the earlier ones has a
result. A customer misses unless that's `upgraded`, `already at the target` or `past the target,
left alone`. When a wave ends, the run halts if more than `may_miss` (0 by default) of its customers
missed.

`--halt-after N` is the brake, and works with or without waves. It halts the run the moment that N
customers have had a step fail.

After a halt, no further step is applied. A step that was already sent runs to its end, rollbacks
carry on, lost replies are settled and the remaining customers are read. A database whose next step
is forbidden is `held back`. It keeps the steps that it got, and that opens no repair.

In this release the last step fails everywhere, and the canaries keep the others from crossing the
irreversible step:

    cp -r demo/databases tmp/rollout
    tmp/main demo/waves.json tmp/rollout --troubles demo/bad_release.json

    CUSTOMER  SERVER  FROM  NOW  RESULT
    acme      east       0    0  held back
    birch     east       2    2  held back
    cobalt    east       3    3  rolled back: step 5 (unique_number) failed: duplicate key
    delta     east       5    5  already at the target
    ember     west       1    1  held back
    fjord     west       3    3  rolled back: step 5 (unique_number) failed: duplicate key
    grove     west       ?    ?  history disagrees, left alone
    ...
    Halted after wave canaries: 2 of 2 missed the target. Held back: 3.
    At version 5: 1 of 7. Hand repairs: 1.

A halt isn't remembered. Once the failure is fixed, the next run finishes the rollout, apart from
grove, whose history still needs its hand repair:

    tmp/main demo/waves.json tmp/rollout

    CUSTOMER  SERVER  FROM  NOW  RESULT
    acme      east       0    5  upgraded
    birch     east       2    5  upgraded
    cobalt    east       3    5  upgraded
    delta     east       5    5  already at the target
    ember     west       1    5  upgraded
    fjord     west       3    5  upgraded
    grove     west       ?    ?  history disagrees, left alone
    ...
    At version 5: 6 of 7. Hand repairs: 1.

## Only some customers
`--only CUSTOMER` migrates just that customer, and may be given several times, in any order. A name
has to match one in the plan exactly, or the run is refused.

    cp -r demo/databases tmp/support
    tmp/main demo/plan.json tmp/support --only birch --only fjord

    CUSTOMER  SERVER  FROM  NOW  RESULT
    acme      east       ?    ?  skipped
    birch     east       2    5  upgraded
    cobalt    east       ?    ?  skipped
    delta     east       ?    ?  skipped
    ember     west       ?    ?  skipped
    fjord     west       3    5  upgraded
    grove     west       ?    ?  skipped

    At version 5: 2 of 2 named. Hand repairs: 0.

Slots, jobs, each server's order, tries, rollbacks and the brake work as usual. Nobody else's
database is read or changed. A skipped customer's open repair stays as it was, is still listed, and
gives exit code 3.

**Waves still apply,** so `--only` takes nobody ahead of the canaries. A skipped customer isn't
read, so it counts as a miss in its wave, even if it's at the target. Here birch is held back:

    cp -r demo/databases tmp/named
    tmp/main demo/waves.json tmp/named --only birch

    ...
    Halted after wave canaries: 2 of 2 missed the target, counting 2 that --only skipped. Held back: 1.

To get it through, name the earlier waves' customers too, or enough of them for `may_miss`:

    tmp/main demo/waves.json tmp/named --only birch --only fjord --only cobalt

## Its files
demo/ has a sample of each.
- **The plan** lists the official `steps` in order. Version N means that the first N have been
  applied. A step has a `name`, its `up` SQL, and either its `down` SQL or `"irreversible": true`.
  A plan with a `down` that's empty or only white space is refused. If a step needs no undoing, say
  so with a comment: `{"name": "analyze", "up": "ANALYZE invoices", "down": "-- nothing to undo"}`.
  Each of the `servers` has a `name`, its `customers`, and `slots`, which is how many of its
  databases may be worked on at once (1 by default). The plan is the list of customers, and other
  databases in the folder are ignored. A customer's name can't have a slash, or begin with
  `.partial-tree-of-`. Each of the `waves` needs a `name` of its own, and more `customers` than its
  `may_miss`. They have to be on a server, and each is in one wave at most.
- **A stand-in database** is CUSTOMER.json. Its `history` has the `name` and `sql` of each step that
  it has had. One that's a symbolic link is `history can't be read`, wherever it leads. It gets no
  step, and doesn't count toward `--halt-after`. The folder of databases may be a link.
- **The troubles** are optional, and list what goes wrong for each customer. A trouble is `on` a
  `"read"`, an `"apply"` or an `"undo"`, of any step or of one `step`, always or a number of
  `times`. Its `effect` is `"busy"`, `"lost_request"`, `"lost_reply"`, `{"error": "message"}` or
  `{"slow": milliseconds}`. The first one that fits a request is used.

## Open repairs
When a step fails and the database isn't known to be back at FROM, a repair is open. It holds that
failure, and FROM as the version to restore. Every later report on that customer lists it, under
`an earlier run didn't finish its rollback`, and gives exit code 3. A newly failed step replaces its
failure, and the version to restore stays. The work on the database is the same either way.

It closes for good when a later run finds (FROM) or leaves (NOW) the database at that run's target,
at or past the step that failed, or at or below the version to restore. A `?` closes nothing, and
the repair of a customer who isn't in the plan is kept but not shown.

Each repair is the file open-repairs/CUSTOMER.json, in the folder of databases. **To dismiss one by
hand,** delete its file between runs:

    rm tmp/databases/open-repairs/ember.json

A repair is saved before the first undo, so it outlasts a run that's killed in the rollback. A kill
in the moment between the failure and that save leaves none. A record that's damaged or can't be
read stops the start. If it can't be saved, the run goes on, and standard error says so.

## Take care
- **Editing a step's `up`** makes the history disagree for every database that already has it.
- **A canary that's already at the target** passes without trying the release.
- **A step that times out** doesn't count toward `--halt-after`.
- **A renamed customer's open repair** has to be renamed too, in open-repairs/, or it's no longer
  shown.

## What's proved
A *visit* is one stretch of work on one database, until it has its result or is set aside. Each part
below is proved by itself, and the next section says what that leaves out.

About the requests in a visit, whatever the database answers. A *change* applies or undoes one step.
- No change is sent unless the history last read from that database agrees with the official steps.
  Once a history has disagreed, or a change has been refused because of the history, that database
  gets no more changes.
- Once the driver has said that a database can't be read, as it does of a link, the visit sends it no
  change, and asks for a hand repair.
- After a lost reply, no change is sent to that database until its history has been read again.
- Each change starts from the version that the database last gave. So no step is skipped, and no
  step is applied that a reply or a history has shown as done.
- Each change is an official step, and names exactly the steps that must come before it.
- No irreversible step is undone, and no step past the target is applied.
- No step is undone by a blank `down`.
- Steps are undone only after one has failed, and none is applied after that.
- A rollback doesn't go below FROM. That comes from a history that was read, and stays the same from
  one visit to the next.
- No change is sent to a database that's at a version which this run's changes don't explain.
- A visit goes on until the database is at or past the target, or is back at FROM or at an
  irreversible step. It ends sooner only at a busy or lost request, a failed undo, a halt, or a
  history that disagrees, can't be read or was changed by someone else, or as the next line says.
- A visit that begins after an interrupt applies no step. It ends for that reason only if the
  database is below the target, with no failed step and no step in doubt.
- Just before it applies a step, a visit asks whether the run has halted, and goes on only if not.
- A database is held back only after a halt, and only if it's below the target with no failed step
  and no step in doubt. So a visit never drops a rollback or a lost reply because of a halt.
- A visit tells the brake of a failed step just once, before any save or undo. It never tells it of
  a busy or lost request, or of a failed undo.

About the report, and the exit code of a run that could print it:
- The table has one row for each customer in the run's results.
- NOW is the version that the database last gave. It's `?` just if the history hasn't been read,
  disagrees or couldn't be read, or a step is in doubt.
- The exit code asks for a hand repair if a step is in doubt, an undo failed, or a database whose
  step failed isn't back at FROM. So it does if a history disagrees, can't be read or is at a
  version that this run doesn't explain.
- A database that the run never reached, or that was always busy or silent, has `?` and needs no
  new repair.
- An earlier run's repair that's still open gives exit code 3. That's proved if FROM is `?`, or if
  NOW equals FROM and is below the target. The other cases, such as a database that moved in this
  run or is past the target, are only tested.
- The exit code is 0 only if every customer in the table is skipped, or is at the target by its last
  answer.

About which repairs are open. Saving them and listing them are only tested.
- An earlier repair stays open, with its version to restore, until FROM or NOW closes it, as "Open
  repairs" says.
- Otherwise one is left open just if a step failed and NOW isn't FROM.
- Before each undo, a repair is open, and the visit asks for it to be saved.

About the schedule:
- A plan that lists a server or a customer twice is refused.
- A server never has more visits going on than it has slots, and a database that's set aside holds
  no slot.
- Until an interrupt, no customer is dropped from the schedule before it has its result, and the
  schedule doesn't end before everyone has one.
- After a first interrupt, the schedule holds just the visits that are under way, and the customers
  with an unfinished rollback or a step in doubt. It doesn't end while there's one of those. Nobody
  else gets a visit, and no wave is begun.
- A customer never has two visits at once, and gets none after its result.
- The progress that a visit makes is kept, and changes no other customer's.

About waves and halts:
- A plan that lists a customer twice in its waves is refused. A customer belongs to the wave that
  lists it, or else comes last.
- A customer isn't visited until everyone in the earlier waves has a result. By then, either each of
  those waves has ended within its `may_miss`, or the run has halted.
- A wave halts the run only if more than `may_miss` of its own customers missed.
- The run has halted by the time that the brake has counted N failures, and the brake doesn't halt
  it sooner.
- A halt is never lifted, and keeps its first cause.

About `--only`:
- The run starts only if every name is that of a customer in the plan.
- The schedule skips just the customers that aren't named, and never gives them a visit. No request
  is sent outside a visit.
- Being skipped opens no repair, closes none and changes none.
- The rules about waves hold with `--only` too, and a skipped customer counts as a miss.

## Where the proofs stop
- **The joins between the parts are only tested.** So it's tested, and not proved:
  - that the plan's steps, servers and waves, and options such as `--target`, `--halt-after` and
    `--only`, reach the proved parts unchanged;
  - that a visit gets the customer that the schedule chose, with that customer's progress;
  - that visits use the run's own brake, and that nothing waits between asking it and sending a step;
  - that a halt doesn't stop the schedule, so that a database which was set aside still finishes its
    rollback, or has its lost reply settled;
  - which signals count as a first and a second interrupt, and that only the second cuts the work
    short.
- The proofs are about what the driver answers. That a database really is at that version rests on
  the promises in src/driver.stet, and on nobody changing it after its last answer. An edit by
  someone else that leaves an official history of an expected length can't be noticed.
- After a lost reply, the history can be trusted only once the request's deadline has passed. Waiting
  for that is only tested.
- A history doesn't say who ran a step. So a step whose request was lost, and which the history then
  shows, counts as this run's. If someone else applied it just then, a rollback may undo their step.
- The proofs cover one run, and don't say that it ends.

## What's checked at run time
- Visiting a database that has its result, or ending a visit that isn't going on, is a panic.
- A repair's version to restore is below its failed step. A file that says otherwise is damaged.
- On every change, the stand-in checks that the history is the one that the worker expects.

## What's only tested
- The whole run: it ends, it returns every customer, and the report matches the databases. This is
  compared with a model, and simulated with lost, late and slow requests.
- That repairs are saved, read back and listed from one run to the next, through kills, power cuts
  and disk errors. Several runs in a row are compared with a model.
- That a remembered repair doesn't change the work. The code that picks the steps is never given
  one, and in the tests a database ends at the same version with or without it.
- That FROM comes from the first history that's read, and not from a later one.
- That each server gets the plan's number of slots, that each visit is counted against the customer's
  own server, and that a request whose reply was lost keeps its slot until its deadline. The tests
  count reads as well as changes.
- That no step is sent after a halt, in a run with several tasks. Rollouts are compared with a
  model, and halts are simulated with lost, late and slow requests.
- The other reasons to refuse a wave, the order within a wave, and that a halt is announced once.
- With `--only`, that the whole run sends no request for a skipped customer and prints no progress
  for it, that no wave is judged after the last named customer, and the report's counts.
- That neither locked databases nor unread progress hold up the rest of the run.
- The number of tries, the pause before a revisit and the limit on jobs.
- The report's other columns, the layout of its table, its list of hand repairs, its line about a
  halt, and printing it.
- That one interrupt, with any hangups, leaves each database as a whole run would, or else with
  nothing to repair. Troubles and times are drawn, and a script closes a real terminal.
- That a link is noticed, whenever it's made, and that nothing is changed through it.
- The limit on customers' names, and that the names which are accepted keep their repairs.
- Reading the files, the spellings of the folder, the refusal of a second run, and the stand-in,
  including its file lock, crashes and disk errors.
