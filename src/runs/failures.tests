// Busy, lost and failed requests, and histories that are wrong.
import server/scenarios { read_file, run_command, write_file }
import ../history { Entry }
import ../plan { Plan, Step }
import ../samples { invoice_steps }
import ./machine { database, report_of, row_of, version_of, west, with_ann_and_bo, with_plan }
import ./trouble { Effect, Trouble, on_apply, on_read, on_undo, start_slow_run, write_troubles }

// Runs with these troubles for Ann, and returns her row of the report. Bo has to be unharmed.
fn ann_with(troubles: List<Trouble>) -> Text {
  write_troubles("troubles.json", [("ann", troubles)])
  result = run_command("plan.json db --troubles troubles.json --tries 3")
  expect version_of("bo") == 3
  row_of("ann", result.stdout)
}

test "a trouble that passes in time makes no difference" with scenarios {
  with_ann_and_bo(() => {
    effect: Effect = each(:busy, :lost_request, :lost_reply, :slow(900ms), :slow(31s))
    passing = each(on_read(effect, times: 2), on_apply(effect, "s2", times: 2))
    expect ann_with([passing]) == "0 3 upgraded"
    expect version_of("ann") == 3
  })
}

table Lasting | trouble: Trouble        | row: Str                    | version: Int {
  locked      | on_apply(:busy, "s2")   | "0 1 gave up: still busy"   | 1
  too_slow    | on_apply(:slow(30s))    | "0 0 gave up: no reply"     | 0
  deaf        | on_apply(:lost_request) | "0 0 gave up: no reply"     | 0
  mute        | on_apply(:lost_reply)   | "0 3 upgraded"              | 3
  unreadable  | on_read(:error("no"))   | "? ? history can't be read" | 0
}

test "a trouble that lasts is reported" with scenarios {
  with_ann_and_bo(() => {
    case = each(Lasting.all)
    expect ann_with([case.trouble]) == case.row
    expect version_of("ann") == case.version
  })
}

test "a failed database is walked back to its irreversible step" with scenarios {
  with_ann_and_bo(() => {
    failure = on_apply(:error("duplicate key"), "s3")
    effect: Effect = each(:busy, :lost_request, :lost_reply)
    expect ann_with([failure, on_undo(effect, times: 1)])
      == "0 1 rollback stopped at an irreversible step"
    expect version_of("ann") == 1

    expect ann_with([failure]) == "1 1 rolled back: step 3 (s3) failed: duplicate key"
    expect ann_with([failure, on_undo(:error("in use"))]) == "1 2 rollback failed"
    expect version_of("ann") == 2
  })
}

test "a rollback crosses a step whose down is only a comment" with scenarios {
  analyze = Step { name: "analyze", up: "ANALYZE invoices", down: "-- nothing to undo" }
  official = Plan { steps: [invoice_steps[0], analyze, invoice_steps[1]], servers: [west] }
  with_plan(official, [("ember", 1)], () => {
    write_troubles("fails.json", [("ember", [on_apply(:error("disk full"), "add_cents")])])
    expect report_of("plan.json db --troubles fails.json", 1) == """
      CUSTOMER  SERVER  FROM  NOW  RESULT
      ember     west       1    1  rolled back: step 3 (add_cents) failed: disk full

      At version 3: 0 of 1. Hand repairs: 0.

      """
  })
}

test "a database that disagrees or is damaged is left untouched" with scenarios {
  with_ann_and_bo(() => {
    contents = each(database([Entry { name: "s2", sql: "up 2" }]), `{"history": [`, "", "\{}")
    write_file("db/ann.json", contents)
    result = run_command("plan.json db")
    expect result.exit_code == 3 and result.stdout.contains("Hand repairs\n  ann on east\n")
    expect read_file("db/ann.json") == contents
    expect version_of("bo") == 3
  })
}

test "a history that's edited during a step isn't overwritten" with scenarios {
  with_ann_and_bo(() => {
    process = start_slow_run()
    edited = database([Entry { name: "s1", sql: "patched" }])
    write_file("db/ann.json", edited)
    expect process.wait_for_exit(1m) == 3
    expect process.stdout().contains("history entry 1 (s1) ran other SQL than the official step")
    expect read_file("db/ann.json") == edited
  })
}
