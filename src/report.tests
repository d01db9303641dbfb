import ./history { Entry }
import ./samples { history_at, sample_steps }

const goal = Goal { steps: sample_steps(4, irreversible: [2]), target: 3 }
const to_everyone = Rollout { goal, servers: [] }

// A migration that has read this history, and then had that many moves go through.
fn after(recorded: [Entry], moves: Int = 0) -> Migration {
  var migration = Migration()
  migration.note_history(goal, recorded, 1)
  for _ in 0..moves { migration.note_done(next(edit migration)) }
  migration
}

fn next(edit migration: Migration) -> Move { migration.next_move(goal) else panic("no move") }

fn customer(name: Str, take migration: Migration) -> Customer {
  _ = migration.next_move(goal)
  Customer { name, server: "east", migration }
}

fn failed(start: Size, moves: Int) -> Migration {
  var migration = after(history_at(start), moves)
  migration.note_failure(next(edit migration), "bad SQL")
  migration
}

test "results that need no repair take a line each" {
  var busy = Migration()
  busy.note_setback(:busy, 1)
  customers = [
    customer("ann", after(history_at(1), moves: 2)),
    customer("bo", after(history_at(3))),
    customer("cy", after(history_at(4))),
    customer("di", failed(2, moves: 0)),
    customer("ed", busy),
  ]

  expect render(Results { customers }, Map(), to_everyone) == """
    CUSTOMER  SERVER  FROM  NOW  RESULT
    ann       east       1    3  upgraded
    bo        east       3    3  already at the target
    cy        east       4    4  past the target, left alone
    di        east       2    2  rolled back: step 3 (s3) failed: bad SQL
    ed        east       ?    ?  gave up: still busy

    At version 3: 2 of 5. Hand repairs: 0.

    """
  expect verdict(customers[..2], Map(), goal) == :all_at_target
  expect verdict([customers[each(2, 3, 4)]], Map(), goal) == :some_not_there
}

test "each repair says what happened and what to do" {
  var undo_failed = failed(0, moves: 1)
  undo_failed.note_failure(next(edit undo_failed), "in use")
  var in_doubt = after(history_at(1))
  in_doubt.note_lost_reply(next(edit in_doubt))
  in_doubt.note_setback(:no_reply, 1)
  var half_undone = failed(0, moves: 1)
  half_undone.note_setback(:busy, 1)
  var changed = after(history_at(1))
  changed.note_other_history(goal, history_at(2))

  customers = [
    customer("ann", failed(0, moves: 2)),
    customer("bo", undo_failed),
    customer("cy", in_doubt),
    customer("di", half_undone),
    customer("ed", changed),
    customer("flo", after([Entry { name: "hot\nfix", sql: "" }])),
  ]

  expect render(Results { customers }, Map(), to_everyone) == """
    CUSTOMER  SERVER  FROM  NOW  RESULT
    ann       east       0    2  rollback stopped at an irreversible step
    bo        east       0    1  rollback failed
    cy        east       1    ?  gave up: no reply
    di        east       0    1  gave up: still busy
    ed        east       1    2  changed by someone else
    flo       east       ?    ?  history disagrees, left alone

    Hand repairs
      ann on east
        step 3 (s3) failed: bad SQL
        step 2 (s2) is irreversible
        to do: fix the failure and run again, or restore version 0 by hand
      bo on east
        step 2 (s2) failed: bad SQL
        undoing step 1 (s1) failed: in use
        to do: fix the failure and run again, or restore version 0 by hand
      cy on east
        a reply was lost, so step 2 (s2) may or may not have been applied
        to do: check the database and its history, and run again
      di on east
        step 2 (s2) failed: bad SQL
        to do: fix the failure and run again, or restore version 0 by hand
      ed on east
        someone else changed the history during this run
        to do: find out who, check the database, and run again
      flo on east
        history entry 1 (hot�fix) should be s1
        to do: bring the schema and its history in line with the official steps, and run again

    At version 3: 0 of 6. Hand repairs: 6.

    """
  expect customers.all(each_customer => verdict([each_customer], Map(), goal) == :repairs_needed)
}

test "a history that stops being official has no version" {
  var migration = after(history_at(1))
  migration.note_other_history(goal, each(history_at(5), [Entry { name: "s1", sql: "patched" }]))
  expect row(customer("ann", migration), goal)[2..4] == ["1", "?"]
}

test "an earlier repair comes first, and this run's lines follow" {
  var in_doubt = after(history_at(1))
  in_doubt.note_lost_reply(next(edit in_doubt))
  var changed = after(history_at(1))
  changed.note_other_history(goal, history_at(2))
  var unreadable = Migration()
  unreadable.note_unreadable("gone")

  customers = [
    customer("ann", failed(1, moves: 1)),
    customer("bo", in_doubt),
    customer("cy", unreadable),
    customer("di", changed),
    customer("ed", after([Entry { name: "hotfix", sql: "" }])),
  ]

  stranded = Repair { failed_step: 9, failure: "step 9 (old) failed: long\nago", restore: 0 }
  earlier = Map.of(customers, each_customer => (each_customer.name, stranded))
  expect render(Results { customers }, earlier, to_everyone).cut_text("Hand repairs\n").1 == """
      ann on east
        an earlier run didn't finish its rollback
        step 3 (s3) failed: bad SQL
        step 2 (s2) is irreversible
        to do: fix the failure and run again, or restore version 0 by hand
      bo on east
        an earlier run didn't finish its rollback
        step 9 (old) failed: long�ago
        a reply was lost, so step 2 (s2) may or may not have been applied
        to do: fix the failure and run again, or restore version 0 by hand
      cy on east
        an earlier run didn't finish its rollback
        step 9 (old) failed: long�ago
        the history can't be read: gone
        to do: fix the failure and run again, or restore version 0 by hand
      di on east
        an earlier run didn't finish its rollback
        step 9 (old) failed: long�ago
        someone else changed the history during this run
        to do: find out who, check the database, and run again
      ed on east
        an earlier run didn't finish its rollback
        step 9 (old) failed: long�ago
        history entry 1 (hotfix) should be s1
        to do: bring the schema and its history in line with the official steps, and run again

    At version 3: 0 of 5. Hand repairs: 5.

    """
}

test "a skipped customer isn't counted, but its open repair is" {
  customers = [customer("ann", Migration.skipped()), customer("bo", after(history_at(3)))]
  stranded = Repair { failed_step: 3, failure: "step 3 (s3) failed: bad SQL", restore: 1 }
  earlier = Map.of(customers[..1], skipped => (skipped.name, stranded))
  by_name = Rollout { ..to_everyone, only: Set.of(["bo"]) }
  expect render(Results { customers }, earlier, by_name) == """
    CUSTOMER  SERVER  FROM  NOW  RESULT
    ann       east       ?    ?  skipped
    bo        east       3    3  already at the target

    Hand repairs
      ann on east
        an earlier run didn't finish its rollback
        step 3 (s3) failed: bad SQL
        to do: fix the failure and run again, or restore version 1 by hand

    At version 3: 1 of 1 named. Hand repairs: 1.

    """
  expect verdict(customers, earlier, goal) == :repairs_needed
  expect verdict(customers, Map(), goal) == :all_at_target
  expect verdict([customers[0], customer("cy", after(history_at(4)))], Map(), goal)
    == :some_not_there
}
