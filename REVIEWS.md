# Reviews

## 2027-01-07, at a119e1e
**Three bugs found,** of which only the first is likely to be met. This review looked where the one
below didn't, and that one's gaps are still open.

### Bugs, worst first
1. **One lost terminal acts as two interrupts, and cuts a rollback short.**
   - Input: copy demo/databases to `db`, and save this as `t.json`:

         {"cobalt": [{"on": "apply", "step": "unique_number", "effect": {"error": "duplicate key"}},
                     {"on": "undo", "effect": {"slow": 3000}}]}

     In an interactive bash inside tmux, type the line below. A second later, close that terminal
     with `tmux kill-session`. It hangs up, as a closed window or a dropped SSH session does.

         tmp/main demo/plan.json db --only cobalt --troubles t.json >report 2>log

   - Right answer: cobalt is `rolled back` to 3, with no repair. NOTES.md says that SIGHUP acts as
     Ctrl-C does, which "lets the databases that are under way finish", and nobody asked for a second
     stop. One Ctrl-C, or one `kill -HUP`, does give that answer.
   - What it did: it stopped at once, with `cobalt east 3 ? interrupted`, "step 4 (add_number) may or
     may not have been undone" and a hand repair. cobalt stayed at 4, and the next run rolled back
     only to 4. That was 3 times in 3 with tmux, and 80 in 80 by closing a plain pseudo-terminal on
     a like fleet. Half of those were on the way up, where the step under way was dropped. Under
     `nohup` the run finishes.
2. **The repair of a customer whose name begins with `.partial-tree-of-` is forgotten.**
   - Input: the demo, with ember renamed `.partial-tree-of-a` in the plan, the troubles and the
     folder. Run it twice with its troubles.
   - Right answer: the second report lists that customer under `an earlier run didn't finish its
     rollback`, as it does ember. That's rule 8, and the plan allows the name.
   - What it did: the first run left it at 3 and asked for a repair. The second said only `rolled
     back`, didn't list it, and deleted its file in open-repairs/. With no other customer, that's
     "Hand repairs: 0" and exit code 1. Other names that begin with a dot were fine.
3. **A folder of databases that's written with a final `/.` is refused.**
   - Input: `tmp/main demo/plan.json db/.`, which is what a script's `"$root/$sub"` gives if `sub` is `.`.
   - Right answer: the same run as with `db`, `db/`, `db/./`, or `.` from inside it. Those all work.
   - What it did: exit code 2 and nothing changed, with a message that doesn't give the path:
     `"(an invalid path, such as one with a name that's empty, . or .., or contains a slash)": the
     path or the operation is invalid`.

### What was tried, on the built program
- Signals as they really come: a closed terminal, `timeout`, `nohup`, and a stop and resume that
  outlasts `--reply-timeout`.
- 401 runs with a real system call made to fail or to outlast the deadline, at each place in turn:
  opens, reads, writes, syncs, renames, removals and making the folder. NOW, the listed repairs and
  the saved ones always matched the files, or the run warned.
- 26 spellings of the folder, a plan from a pipe or a link or inside the folder, and options before
  and between the operands.
- 38 customer names through repairs, and most through `--only`: commas, dashes, 250 bytes, and names
  like the program's own temporary files. Odd Unicode in SQL, step names, errors and a blank `down`.
  Byte-order marks, CR LF and odd numbers.
- A plan that changes between runs.
- Size: a step of 56 MB takes 2 s, and 1,000 customers who lack 5 of 300 steps take 5 s. 30,000
  `--only` names take 6 s, and 10,000 customers who are all busy and then fail take 13 s.

### For the owner to decide
Each was seen, and is deliberate or follows the documents, but could hurt. The worst is first.

1. **One Ctrl-C abandons a rollback that's set aside.** Step 5 failed for a customer at 3, and the
   undo of step 4 was busy once. Ctrl-C said "finishing the databases that are under way", but left
   it at 4 with a hand repair. The next run rolled back only to 4. A halt would have waited for it.
   Should an interrupt wait too?
2. **Mending a failed step's SQL condemns the customers for whom it worked.** The report says "fix
   the failure and run again". After an edit to step 5's `up`, the failed customer was upgraded, and
   the one that already had step 5 became `history disagrees`. README.md doesn't warn of that.
3. **Support's `--only` is refused while any other run is going,** even one for a different customer.
   The ticket wants a customer upgraded "right now".
4. **Renaming a customer hides its open repair.** With the name changed in the plan and the folder,
   a stranded database gave `rolled back` and "Hand repairs: 0", with no word of the old record.

A blemish: a mistake in the troubles doesn't say whose it is, as in `"*[0].on": must be read, apply
or undo`.

## 2027-01-07, at b2bf4a3
**No bug found.** There are some gaps for the owner to decide, below.

### What was tried, on the built program
- 2,500 random fleets, each run four times in a row, with troubles, waves, `--halt-after`, `--only`,
  lower targets, interrupts and kills. FROM, NOW, the repairs, the waves and the exit code were
  checked against the files on disk.
- Real timeouts, down to 100 µs and with up to 3,000 jobs. None was taken for a failed step or a
  damaged database, and no version in a report was wrong.
- Databases that are cut short, linked, pipes or folders, or are replaced or removed in a run. A
  second run, one folder inside another, and a folder that's swapped in a run.
- Odd customer names, errors of several lines, repeated JSON keys, empty plans and extreme options.
- Output to one shared file, a stalled pipe, socket and terminal, a full disk and a closed stream.
- Size: 20,000 customers who are at the target take 0.5 s, or 8 s with a wave each and 2,000 jobs.
  2,000 steps on one database take 8 s.

### For the owner to decide
Each was seen, and follows README.md or NOTES.md, but could hurt. The worst is first. The examples
have five steps, of which step 3 is irreversible, and a customer `a` at version 1.

1. **`--only` can't do support's job on a plan with waves.** With the one canary already at version
   5, `--only a` gives `held back`, exit code 1 and "1 of 1 missed the target, counting 1 that
   --only skipped". If the canary's database is missing, naming it too doesn't help. The ticket says
   that named customers wait for nobody, and that a missing database of anyone else doesn't matter.
   This is the open question in NOTES.md. May `--only` ignore waves?
2. **A stranded database can drop out of the hand repairs.** Let step 5 fail in every run. Normally
   `a` stops at 3, and each later report asks for a repair. In these cases, later runs just say
   `rolled back`, with "Hand repairs: 0" and exit code 1, though `a` is neither at 1 nor at 5:
   - The first run is killed between the failure and the save. That's a short moment, but a script
     that kills the run on seeing "Halted by --halt-after 1" hit it 150 times in 150. `a` stays at 4.
   - The first run can't save the repair. It warns and lists it, but only that once.
   - The first run finds step 5 busy and gives up at 4. No run ever asks for a repair.
   - A second run fails at step 4, which replaces the failure. A third gets through step 4 and finds
     step 5 busy. That closes the repair, though step 5 has never worked. (Seen with six steps, of
     which the last failed.)
3. **Canaries that are already at the target pass their wave without trying a step.** With the one
   canary at 5 and step 5 failing for everyone else, both other customers crossed step 3 and needed
   hand repairs. Should such a wave count as evidence?
4. **The brake doesn't count a step that always times out.** With `--halt-after 1` and a step 5 that's
   slower than `--reply-timeout`, both customers went from 1 to 4 and `gave up: no reply`. There was
   no halt, rollback or repair.
5. **A rollback can undo someone else's step.** The request for step 1 of a new database was lost,
   someone else applied it, and step 2 failed. The run undid step 1, and said only `rolled back`.
6. **Another customer's damaged repair file stops `--only`,** with exit code 2 and the file's name.
7. **A database that's a link inside the folder looks like a bad release.** Its first step fails with
   "access is denied", and that trips `--halt-after 1`.

A blemish: if a terminal is paused until progress is dropped, the last line can lose its end, and
the report then begins on it, as in `c668: already at the targetCUSTOMER  SERVER …`.

### What README.md called proved
Eight slips were made in a scratch copy, one at a time. Each passed `stet prove`, and each was caught
by the tests. README.md now says that these things are only tested:
- An earlier repair is left out of the report and the exit code if the database moved in this run,
  or is past the target.
- The run ignores the plan's waves, `--only`, `--target` or `--halt-after` (four slips).
- The brake stops the run as Ctrl-C does, which would abandon a rollback that's set aside.
- A turn works on another customer than its own.
- After a lost reply, the history is read without waiting for the request's deadline.
