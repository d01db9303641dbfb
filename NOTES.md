# Notes

## Open questions
None.

## Rules that must always hold
1. A database whose history disagrees with the official step list is left untouched.
2. A rollback never undoes a step that is marked irreversible, or one that this run didn't apply. A
   step whose request was lost, and which the history then shows, counts as this run's.
3. After a lost reply, the recorded history is read before anything else is tried on that database.
4. Steps are applied in the official order, none is skipped or applied twice, and none is past the
   target.
5. A server never has more databases being worked on than it has slots, and a busy database holds
   no slot while it's set aside.
6. Every customer is in the report once, with the version that its database really has. If that
   isn't known, or a rollback didn't finish, the report asks for a hand repair. But a database that
   the run never read has `?`, and no repair unless one is open.
7. No step is ever undone by a blank `down`.
8. A rollback that didn't finish is in every later report on that customer, until its repair closes.
   One that finished opens no repair.
9. A remembered repair never changes what is sent to a database.
10. No step is applied to a customer until every earlier wave has ended within its `may_miss`.
    `--only` may not jump the waves. A skipped customer isn't read, so it counts as a miss in its
    wave, even if it's really at the target.
11. Once the run has halted, no request to apply a step is sent.
12. A halt never cuts a rollback short, or leaves a lost reply unsettled that would otherwise have
    been settled.
13. With `--only`, no request is sent to the database of a customer that wasn't named.
14. A skipped customer's open repair stays exactly as it was.
15. One interrupt, with any number of hangups, never cuts a rollback short or leaves a lost reply
    unsettled that would otherwise have been settled. A Ctrl-C or SIGTERM that comes after a hangup
    is a second interrupt.
16. Nothing is ever applied or undone through a database that's a symbolic link.

## Other rules
- A rollback goes back to where this run found the database, so it never undoes an earlier run's
  steps.
- A database past the target is left alone.
- A step and its history entry are one transaction.
- The plan is the list of customers, and other databases are ignored.
- A history agrees only if it's exactly the first so many official steps, by name and by `up` SQL.
  All of it is compared, even the part past the target.
- A missing or damaged database needs a hand repair. It's never taken for an empty one.
- A plan is refused if it lists a step, a server or a customer twice, or has an unknown field.
- A database is given up on after `--tries` busy or lost requests with no step running in between.
  A lost step counts once the history has shown that it didn't run. The database keeps the steps
  that it got, and isn't rolled back, since none of them failed.
- After a lost reply, even to a read, the worker keeps the server's slot until `--reply-timeout` has
  run out. If it was to a step, it then reads the history. A driver has to finish or drop a request
  by that deadline.
- A step that takes longer than `--reply-timeout` counts as lost, and not as failed.
- A database that was set aside joins the back of its server's line after `--revisit-after`. If it
  was being rolled back, the rollback goes on.
- A step that fails isn't tried again in that run, and an undo that fails ends the rollback. Other
  customers go on, unless the run halts.
- If someone else changes a history during the run, that database is left as it is, and needs a
  hand repair.
- FROM is compared with a repair's old failure, and NOW with its latest. So getting past the old
  step and failing at a later one leaves the repair open. After FROM has closed a repair, a failure
  can only open a new one.
- A lower `--target` closes the repair of a database at that version, since the owner then chose it.
- A repair knows its step by number, even if the plan's steps have changed since.
- A run that's killed just after its last undo leaves a repair, which the next read closes.
- A damaged repair file stops the start even if its customer is skipped or isn't in the plan. In
  open-repairs/, a file whose name doesn't end in .json is ignored.
- A repair that can't be saved is tried again before that database's next change, after its visit
  and at the end of the run. The warning is a line of progress, and doesn't change the exit code.
- A locked database holds up only its own slot and job.
- A database that becomes a link after this run has read it keeps its FROM, and only NOW is `?`.
- The run doesn't wait for whatever reads its progress, unless standard error can't be opened as a
  stream. Lines that are still unread 2 s after the work ends are dropped.
- A second run on the same folder of databases is refused while the first is going, even if they
  name different customers.
- Within a wave, a server's customers go in the server's order, and not in the wave's.
- The customers in no wave aren't judged. The last listed wave is, even if nobody comes after it.
  But with `--only`, a wave is judged just if a named customer comes after it.
- A halt that holds nobody back is on standard error, but not in the report. That message is a line
  of progress.
- After a halt, the remaining customers are still read wave by wave.
- A database that's set aside when the run halts is read again before it's held back. One that runs
  out of tries first is given up on.
- After an interrupt, no wave is judged or begun. The brake still counts, and can hold back the
  databases that are under way.
- A database that's under way at an interrupt goes on past a lost reply, if the next read settles
  it. One that's revisited afterward to settle a step is `interrupted` even if the run has halted,
  or is given up on if that lost step was its last try.
