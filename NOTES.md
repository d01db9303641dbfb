# Notes

## Open questions
None.

## Rules that must always hold
1. A database whose history disagrees with the official step list is left untouched.
2. A rollback goes back no further than where this run found the database. It never undoes a step
   that's marked irreversible, has a blank `down`, or wasn't applied by this run. A step whose
   request was lost, and which the history then shows, counts as this run's.
3. After a lost reply, the recorded history is read before anything else is tried on that database.
4. Steps are applied in the official order, none is skipped or applied twice, and none is past the
   target. A step and its history entry are one transaction.
5. A server never has more databases being worked on than it has slots, and a busy database holds
   no slot while it's set aside.
6. Every customer is in the report once, with the version that its database really has. If that
   isn't known, or a rollback didn't finish, the report asks for a hand repair. But a database that
   the run never read has `?`, and no repair unless one is open.
7. A rollback that didn't finish is in every later report on that customer, until its repair closes.
   One that finished opens no repair.
8. A remembered repair never changes what is sent to a database.
9. No step is applied to a customer until every earlier wave has ended within its `may_miss`. That
   holds with `--only` too, where a skipped customer counts as a miss.
10. Once the run has halted, no request to apply a step is sent.
11. Neither a halt, nor one interrupt with any number of hangups after it, ever cuts a rollback
    short or leaves a lost reply unsettled that would otherwise have been settled.
12. With `--only`, a customer that wasn't named gets no request, and its open repair stays exactly
    as it was.
13. Nothing is ever applied or undone through a database that's a symbolic link.

## Other rules
### Plans and histories
- A plan is refused if it lists a step, a server or a customer twice, or has an unknown field.
- A history is compared by name and by `up` SQL, even in the part past the target.
- A missing or damaged database needs a hand repair. It's never taken for an empty one.
- If someone else changes a history during the run, that database is left as it is, and needs a
  hand repair.
- A database that becomes a link after this run has read it keeps its FROM, and only NOW is `?`.

### Busy, lost and failed requests
- A database that was set aside joins the back of its server's line after `--revisit-after`. If it
  was being rolled back, the rollback goes on.
- A locked database holds up only its own slot and job.
- A request that takes longer than `--reply-timeout` is lost, and not failed. After any lost reply,
  even to a read, the server's slot is kept until that time has run out. A driver has to finish or
  drop the request by then.
- A database is given up on after `--tries` busy or lost requests with no step running in between.
  A lost step counts once the history has shown that it didn't run. The database keeps the steps
  that it got, and isn't rolled back, since none of them failed.
- A step that fails isn't tried again in that run, and an undo that fails ends the rollback.

### Open repairs
- FROM is compared with a repair's old failure, and NOW with its latest. So getting past the old
  step and failing at a later one leaves the repair open. After FROM has closed a repair, a failure
  can only open a new one.
- A repair knows its step by number, even if the plan's steps have changed since.
- A run that's killed just after its last undo leaves a repair, which the next read closes.
- A damaged repair file stops the start even if its customer is skipped or isn't in the plan. In
  open-repairs/, a file whose name doesn't end in .json is ignored.
- A repair that can't be saved is tried again before that database's next change, after its visit
  and at the end of the run. The warning is a line of progress, and doesn't change the exit code.

### Waves, halts and interrupts
- Within a wave, a server's customers go in the server's order, and not in the wave's.
- The customers in no wave aren't judged. The last listed wave is, even if nobody comes after it.
  But with `--only`, a wave is judged just if a named customer comes after it.
- A halt is announced in a line of progress. It's in the report only if it holds someone back.
- After a halt, the remaining customers are read wave by wave. One that's set aside is read again
  before it's held back, and is given up on if it runs out of tries first.
- After an interrupt, no wave is judged or begun. The brake still counts, and can hold back the
  databases that are under way.
- A database that's under way at an interrupt goes on past a lost reply, if the next read settles
  it. One that's revisited afterward to settle a step is `interrupted` even if the run has halted,
  or is given up on if that lost step was its last try.

### Progress
- The run doesn't wait for whatever reads its progress, unless standard error can't be opened as a
  stream. Lines that are still unread 2 s after the work ends are dropped.
