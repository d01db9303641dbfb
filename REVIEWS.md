# Reviews

## 2027-01-07, at b2bf4a3
**No bug found.** There are some gaps for the owner to decide, below.

### What was tried, on the built program
- 2,500 random fleets, each run four times in a row, with troubles, waves, `--halt-after`, `--only`,
  lower targets, interrupts and kills. FROM, NOW, the repairs, the waves and the exit code were
  checked against the files on disk.
- Real timeouts, down to 100 µs and with up to 3,000 jobs. None was taken for a failed step or a
  damaged database, and no version in a report was wrong.
- Databases that are cut short, linked, pipes or folders, or are replaced or removed in a run. A
  second run, one folder inside another, and a folder that's swapped in a run.
- Odd customer names, errors of several lines, repeated JSON keys, empty plans and extreme options.
- Output to one shared file, a stalled pipe, socket and terminal, a full disk and a closed stream.
- Size: 20,000 customers who are at the target take 0.5 s, or 8 s with a wave each and 2,000 jobs.
  2,000 steps on one database take 8 s.

### For the owner to decide
Each was seen, and follows README.md or NOTES.md, but could hurt. The worst is first. The examples
have five steps, of which step 3 is irreversible, and a customer `a` at version 1.

1. **`--only` can't do support's job on a plan with waves.** With the one canary already at version
   5, `--only a` gives `held back`, exit code 1 and "1 of 1 missed the target, counting 1 that
   --only skipped". If the canary's database is missing, naming it too doesn't help. The ticket says
   that named customers wait for nobody, and that a missing database of anyone else doesn't matter.
   This is the open question in NOTES.md. May `--only` ignore waves?
2. **A stranded database can drop out of the hand repairs.** Let step 5 fail in every run. Normally
   `a` stops at 3, and each later report asks for a repair. In these cases, later runs just say
   `rolled back`, with "Hand repairs: 0" and exit code 1, though `a` is neither at 1 nor at 5:
   - The first run is killed between the failure and the save. That's a short moment, but a script
     that kills the run on seeing "Halted by --halt-after 1" hit it 150 times in 150. `a` stays at 4.
   - The first run can't save the repair. It warns and lists it, but only that once.
   - The first run finds step 5 busy and gives up at 4. No run ever asks for a repair.
   - A second run fails at step 4, which replaces the failure. A third gets through step 4 and finds
     step 5 busy. That closes the repair, though step 5 has never worked. (Seen with six steps, of
     which the last failed.)
3. **Canaries that are already at the target pass their wave without trying a step.** With the one
   canary at 5 and step 5 failing for everyone else, both other customers crossed step 3 and needed
   hand repairs. Should such a wave count as evidence?
4. **The brake doesn't count a step that always times out.** With `--halt-after 1` and a step 5 that's
   slower than `--reply-timeout`, both customers went from 1 to 4 and `gave up: no reply`. There was
   no halt, rollback or repair.
5. **A rollback can undo someone else's step.** The request for step 1 of a new database was lost,
   someone else applied it, and step 2 failed. The run undid step 1, and said only `rolled back`.
6. **Another customer's damaged repair file stops `--only`,** with exit code 2 and the file's name.
7. **A database that's a link inside the folder looks like a bad release.** Its first step fails with
   "access is denied", and that trips `--halt-after 1`.

A blemish: if a terminal is paused until progress is dropped, the last line can lose its end, and
the report then begins on it, as in `c668: already at the targetCUSTOMER  SERVER …`.

### What README.md called proved
Eight slips were made in a scratch copy, one at a time. Each passed `stet prove`, and each was caught
by the tests. README.md now says that these things are only tested:
- An earlier repair is left out of the report and the exit code if the database moved in this run,
  or is past the target.
- The run ignores the plan's waves, `--only`, `--target` or `--halt-after` (four slips).
- The brake stops the run as Ctrl-C does, which would abandon a rollback that's set aside.
- A turn works on another customer than its own.
- After a lost reply, the history is read without waiting for the request's deadline.
