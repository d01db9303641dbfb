# migrate

`migrate` is a command for a company that keeps a separate database for each customer. When those
databases have drifted to different versions, it brings them all to one, several at a time. At the
end it reports where each one is, and what has to be repaired by hand.

You give it a **plan**, which lists the official upgrade **steps** in order, and the customers on
each server. Every database keeps a **history** of the steps that it has had, and it's at
**version** N if those are the plan's first N. A run reads each history, and applies the missing
steps up to the **target** version, which is the last one unless you give `--target`.
- If a history disagrees with the plan, or is past the target, that database is left alone.
- If a database is busy, it's set aside and revisited later.
- If the reply to a step is lost, that step is **in doubt** until the history has been read again.
- If a step fails, the database is **rolled back** to where the run found it, but never across a
  step that's marked irreversible.

The program comes with a stand-in driver, which keeps each history in a file and runs no SQL. To
migrate real databases, you'd implement the port in src/driver.stet.

## Run a migration
These commands build the program and migrate a copy of the demo's seven databases. The file of
troubles makes some requests go wrong, and the last three options just shorten the waits.

    stet build
    cp -r demo/databases tmp/databases
    tmp/main demo/plan.json tmp/databases --troubles demo/troubles.json \
      --lock-timeout 200ms --reply-timeout 2s --revisit-after 500ms

Progress goes to standard error, and then this report is printed:

    CUSTOMER  SERVER  FROM  NOW  RESULT
    acme      east       0    5  upgraded
    birch     east       2    5  upgraded
    cobalt    east       3    3  rolled back: step 5 (unique_number) failed: duplicate key
    delta     east       5    5  already at the target
    ember     west       1    3  rollback stopped at an irreversible step
    fjord     west       3    5  upgraded
    grove     west       ?    ?  history disagrees, left alone

    Hand repairs
      ember on west
        step 5 (unique_number) failed: duplicate key
        step 3 (drop_total) is irreversible
        to do: fix the failure and run again, or restore version 1 by hand
      grove on west
        history entry 2 (hotfix_rounding) should be add_cents
        to do: bring the schema and its history in line with the official steps, and run again

    At version 5: 4 of 7. Hand repairs: 2.

FROM is the version at which the run found the database, and NOW is where it left it. A `?` means
that the version isn't known. `--help` lists all the options, such as `--jobs` and `--tries`. A
second run on the same folder is refused while the first is going, even if they name different
customers.

| Exit code | Meaning |
|-|-|
| 0 | Every customer is at the target, or with `--only`, every named one. |
| 1 | Some aren't, but none needs a hand repair. |
| 2 | It couldn't start, and changed nothing. |
| 3 | Hand repairs are needed. |
| 4 | It ran, but the report couldn't be printed. |

## The files
demo/ has a sample of each.
- **The plan** has `steps`, `servers` and, if you like, `waves`. A step has a `name`, its `up` SQL,
  and either its `down` SQL or `"irreversible": true`. A `down` that's empty or only white space is
  refused, so if a step needs no undoing, write `"down": "-- nothing to undo"`. A server has a
  `name`, its `customers`, and `slots`, which is how many of its databases may be worked on at once
  (1 by default). The plan is the list of customers, and other databases in the folder are ignored.
  A customer's name can't have a slash, or begin with `.partial-tree-of-`.
- **A stand-in database** is the file CUSTOMER.json. Its `history` has the `name` and `sql` of each
  step that it has had. One that's a symbolic link is reported as `history can't be read`, wherever
  it leads. It gets no step, and doesn't count toward `--halt-after`. The folder may be a link.
- **The troubles** are optional, and list what goes wrong for each customer. A trouble is `on` a
  `"read"`, an `"apply"` or an `"undo"`, of any step or of one `step`, always or a number of
  `times`. Its `effect` is `"busy"`, `"lost_request"`, `"lost_reply"`, `{"error": "message"}` or
  `{"slow": milliseconds}`. The first one that fits a request is used.

## Open repairs
When a step fails and the database isn't known to be back at FROM, a repair is open. It holds that
failure, and FROM as the version to restore. Every later report on that customer lists it, under
`an earlier run didn't finish its rollback`, and gives exit code 3. A newly failed step replaces its
failure, and the version to restore stays. The work on the database is the same either way.

It closes for good when a later run finds (FROM) or leaves (NOW) the database at that run's target,
at or past the step that failed, or at or below the version to restore. A `?` closes nothing, and
the repair of a customer who isn't in the plan is kept but not shown.

Each repair is the file open-repairs/CUSTOMER.json, in the folder of databases. **To dismiss one by
hand,** delete its file between runs:

    rm tmp/databases/open-repairs/ember.json

A repair is saved before the first undo, so it outlasts a run that's killed in the rollback. A kill
in the moment between the failure and that save leaves none. A record that's damaged or can't be
read stops the start. If it can't be saved, the run goes on, and standard error says so.

## Waves and the brake
To try a release on a few customers before the rest, list **waves** in the plan, in order, as
demo/waves.json does:

    "waves": [{"name": "canaries", "customers": ["fjord", "cobalt"], "may_miss": 0}]

Each wave needs a `name` of its own, and more `customers` than its `may_miss`. They have to be on a
server, and each is in one wave at most. The customers in no wave come last, together.

A wave begins once everyone in the earlier ones has a result. A customer misses unless that's
`upgraded`, `already at the target` or `past the target, left alone`. When a wave ends, the run
halts if more than `may_miss` (0 by default) of its customers missed.

`--halt-after N` is the brake, and works with or without waves. It halts the run the moment that N
customers have had a step fail.

After a halt, no further step is applied. A step that was already sent runs to its end, rollbacks
carry on, lost replies are settled and the remaining customers are read. A database whose next step
is forbidden is `held back`. It keeps the steps that it got, and that opens no repair.

In this release the last step fails everywhere, and the canaries keep the others from crossing the
irreversible step:

    cp -r demo/databases tmp/rollout
    tmp/main demo/waves.json tmp/rollout --troubles demo/bad_release.json

    CUSTOMER  SERVER  FROM  NOW  RESULT
    acme      east       0    0  held back
    birch     east       2    2  held back
    cobalt    east       3    3  rolled back: step 5 (unique_number) failed: duplicate key
    delta     east       5    5  already at the target
    ember     west       1    1  held back
    fjord     west       3    3  rolled back: step 5 (unique_number) failed: duplicate key
    grove     west       ?    ?  history disagrees, left alone
    ...
    Halted after wave canaries: 2 of 2 missed the target. Held back: 3.
    At version 5: 1 of 7. Hand repairs: 1.

A halt isn't remembered. Once the failure is fixed, the next run finishes the rollout, apart from
grove, whose history still needs its hand repair:

    tmp/main demo/waves.json tmp/rollout

    ...
    At version 5: 6 of 7. Hand repairs: 1.

## Only some customers
`--only CUSTOMER` migrates just that customer, and may be given several times, in any order. A name
has to match one in the plan exactly, or the run is refused.

    cp -r demo/databases tmp/support
    tmp/main demo/plan.json tmp/support --only birch --only fjord

    CUSTOMER  SERVER  FROM  NOW  RESULT
    acme      east       ?    ?  skipped
    birch     east       2    5  upgraded
    cobalt    east       ?    ?  skipped
    delta     east       ?    ?  skipped
    ember     west       ?    ?  skipped
    fjord     west       3    5  upgraded
    grove     west       ?    ?  skipped

    At version 5: 2 of 2 named. Hand repairs: 0.

Slots, jobs, each server's order, tries, rollbacks and the brake work as usual. Nobody else's
database is read or changed. A skipped customer's open repair stays as it was, is still listed, and
gives exit code 3.

**Waves still apply,** so `--only` takes nobody ahead of the canaries. A skipped customer isn't
read, so it counts as a miss in its wave, even if it's at the target. Here birch is held back:

    cp -r demo/databases tmp/named
    tmp/main demo/waves.json tmp/named --only birch

    ...
    Halted after wave canaries: 2 of 2 missed the target, counting 2 that --only skipped. Held back: 1.

To get it through, name the earlier waves' customers too, or enough of them for `may_miss`:

    tmp/main demo/waves.json tmp/named --only birch --only fjord --only cobalt

## Interrupts
An interrupt is a Ctrl-C, a SIGTERM or a hangup, as when the terminal is closed. The first one lets
the databases that are under way finish, and a second one stops at once, even in a pause. Either way
you get the report. A hangup never counts as the second, but a Ctrl-C or SIGTERM after a hangup
does.

After the first, a database that's set aside is still revisited if its rollback is unfinished. So is
one with a step in doubt, but just until its history has been read. It's then `interrupted`, at its
known version, unless it's at the target or is being rolled back. Pauses, slots and `--tries` apply
as usual. Nobody else is begun or revisited, and the run doesn't wait for them.

## Take care
- **Editing a step's `up`** makes the history disagree for every database that already has it.
- **A canary that's already at the target** passes without trying the release.
- **A step that times out** doesn't count toward `--halt-after`.
- **A renamed customer's open repair** has to be renamed too, in open-repairs/, or it's no longer
  shown.

## What's proved, and what's only tested
The proofs hold whatever the databases answer, but each covers one part of the program. It's only
tested that the parts are joined rightly, that your plan and options reach them unchanged, and that
a run ends with every customer in its report.

| Subject | Proved | Only tested |
|-|-|-|
| Histories | A database whose history disagrees or can't be read gets no more changes, and needs a hand repair. | The stand-in reads and writes its files rightly, and notices links. |
| Steps | Only official steps are applied, in order, and none is skipped, repeated or past the target. | The limit on tries and the pause before a revisit are kept. |
| Rollbacks | Steps are undone only after one fails, and never if they're irreversible, have a blank `down` or are below FROM. | FROM comes from the first history that's read. |
| Lost replies | Nothing more is changed until the history has been read again. | That read waits until the lost request's deadline has passed. |
| Servers | The schedule keeps within each server's slots, and a database that's set aside holds none. | Real requests keep within the slots and `--jobs`, and a locked database holds up nobody else. |
| Waves | A customer isn't begun until every earlier wave has ended within its `may_miss`, or the run has halted. | Bad waves in a plan are refused. |
| Halts | The brake halts at the Nth failure, and a halt is never lifted. A step is applied only if the brake has just allowed it. | No step slips out after a halt, and a rollback that's set aside still finishes. |
| `--only` | Unknown names are refused. The schedule never begins a skipped customer, and skipping one opens, closes or changes no repair. | A skipped customer's files stay untouched, even through crashes. |
| Interrupts | After the first, only unfinished rollbacks and steps in doubt are revisited. They're waited for, and a revisit applies no step. | The right signals count as the first and the second, and only the second cuts work short. |
| Open repairs | Which repairs are open follows "Open repairs" above, and a save is asked for before each undo. | Repairs outlast kills, power cuts and disk errors, give exit code 3 in later runs, and don't change the work. |
| The report | NOW is the version that the database last gave, unless that's in doubt. If the report is printed, the exit code is 3 if this run leaves a step in doubt or a rollback unfinished, and 0 only if everyone is at the target or skipped. | The other columns, the list of hand repairs, the counts and the progress are right. |

The proofs trust the driver to keep the promises in src/driver.stet. A history doesn't say who ran a
step, so someone else's edit that leaves just the history that the run expects can't be noticed. If
they apply a step while the run's own request for it is lost, a rollback may undo theirs.

To check all this, run `stet prove --thorough` and `stet test --thorough --scripts`. Whole runs are
tested in src/main.tests and src/runs/, and the built program in test/.
