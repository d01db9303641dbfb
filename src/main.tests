// These tests run the real main on a simulated machine.
import tasks
import server/scenarios { CommandResult, read_file, run_command, start_command, write_file }
import ./history { Entry }
import ./plan { Plan, Step }
import ./runs/machine {
  database, invoices_at, refusal, report_of, row_of, second_run_refused, version_of, west,
  with_ann_and_bo, with_invoices, with_plan,
}
import ./runs/trouble {
  Effect, Trouble, on_apply, on_read, on_undo, start_slow_run, write_troubles,
}
import ./samples { invoice_steps }

test "every customer reaches the target, which is the last step by default" with scenarios {
  with_ann_and_bo(() => {
    expect run_command("plan.json db --target 1 --jobs 1") == CommandResult {
      stdout: """
        CUSTOMER  SERVER  FROM  NOW  RESULT
        ann       east       0    1  upgraded
        bo        east       1    1  already at the target

        At version 1: 2 of 2. Hand repairs: 0.

        """,
      stderr: "ann: upgraded\nbo: already at the target\n",
    }

    expect run_command("plan.json db").exit_code == 0
    expect run_command("plan.json db --target 2").exit_code == 1
    expect version_of("ann") == 3 and version_of("bo") == 3
  })
}

test "a database that disagrees or is damaged is left untouched" with scenarios {
  with_ann_and_bo(() => {
    contents = each(database([Entry { name: "s2", sql: "up 2" }]), `{"history": [`, "", "\{}")
    write_file("db/ann.json", contents)
    result = run_command("plan.json db")
    expect result.exit_code == 3 and result.stdout.contains("Hand repairs\n  ann on east\n")
    expect read_file("db/ann.json") == contents
    expect version_of("bo") == 3
  })
}

test "a bad plan or option is refused before anything is changed" with scenarios {
  with_ann_and_bo(() => {
    write_file("twice.json", `{"steps": [], "servers": [{"name": "s", "customers": ["a", "a"]}]}`)
    expect refusal("twice.json db") == "migrate: twice.json: the customer a is listed twice\n"
    expect refusal("none.json db") == "migrate: \"none.json\": no such file or folder\n"
    expect refusal("plan.json none").contains("no such file or folder")
    expect refusal("plan.json db --target 4")
      == "migrate: --target is 4, but the last version is 3\n"
    expect refusal("plan.json db --jobs 0").contains("--jobs")
    expect refusal("plan.json db --halt-after 0").contains("--halt-after")
    expect refusal("plan.json db --lock-timeout 1m").contains("less than --reply-timeout")
  })
}

test "of two runs at once, one may be refused" with scenarios {
  with_ann_and_bo(() => {
    results = simulate(only: [], () => tasks.map_index(2, _ => run_command("plan.json db")))
    expect results.all(result => result.exit_code == 0 or result == second_run_refused)
    expect version_of("ann") == 3 and version_of("bo") == 3
  })
}

test "after a crash or a disk error, the report is true and the next run finishes" with scenarios {
  with_ann_and_bo(() => {
    first = simulate(() => run_command("plan.json db"))
    for line in first.stdout.lines() {
      if line.words().list() is [name, "east", _, now, ..] and now != "?" {
        expect now == "{version_of(name)}"
      }
    }

    expect run_command("plan.json db").exit_code == 0
    expect version_of("ann") == 3 and version_of("bo") == 3
  })
}

test "a report that can't be printed has its own exit code" with scenarios {
  with_ann_and_bo(() => {
    process = start_command("plan.json db")
    process.close_output()
    expect process.wait_for_exit(1m) == 4
  })
}

// Runs with these troubles for Ann, and returns her row of the report. Bo has to be unharmed.
fn ann_with(troubles: List<Trouble>) -> Text {
  write_troubles("troubles.json", [("ann", troubles)])
  result = run_command("plan.json db --troubles troubles.json --tries 3")
  expect version_of("bo") == 3
  row_of("ann", result.stdout)
}

test "a trouble that passes in time makes no difference" with scenarios {
  with_ann_and_bo(() => {
    effect: Effect = each(:busy, :lost_request, :lost_reply, :slow(900ms), :slow(31s))
    passing = each(on_read(effect, times: 2), on_apply(effect, "s2", times: 2))
    expect ann_with([passing]) == "0 3 upgraded"
    expect version_of("ann") == 3
  })
}

table Lasting | trouble: Trouble        | row: Str                    | version: Int {
  locked      | on_apply(:busy, "s2")   | "0 1 gave up: still busy"   | 1
  too_slow    | on_apply(:slow(30s))    | "0 0 gave up: no reply"     | 0
  deaf        | on_apply(:lost_request) | "0 0 gave up: no reply"     | 0
  mute        | on_apply(:lost_reply)   | "0 3 upgraded"              | 3
  unreadable  | on_read(:error("no"))   | "? ? history can't be read" | 0
}

test "a trouble that lasts is reported" with scenarios {
  with_ann_and_bo(() => {
    case = each(Lasting.all)
    expect ann_with([case.trouble]) == case.row
    expect version_of("ann") == case.version
  })
}

test "a failed database is walked back to its irreversible step" with scenarios {
  with_ann_and_bo(() => {
    failure = on_apply(:error("duplicate key"), "s3")
    effect: Effect = each(:busy, :lost_request, :lost_reply)
    expect ann_with([failure, on_undo(effect, times: 1)])
      == "0 1 rollback stopped at an irreversible step"
    expect version_of("ann") == 1

    expect ann_with([failure]) == "1 1 rolled back: step 3 (s3) failed: duplicate key"
    expect ann_with([failure, on_undo(:error("in use"))]) == "1 2 rollback failed"
    expect version_of("ann") == 2
  })
}

test "troubles with a name that isn't in the plan are refused" with scenarios {
  with_ann_and_bo(() => {
    write_troubles("t.json", [("anne", [])])
    expect refusal("plan.json db --troubles t.json")
      == "migrate: t.json: the plan has no customer anne\n"
    write_troubles("t.json", [("ann", [on_apply(:busy, "s9")])])
    expect refusal("plan.json db --troubles t.json") == "migrate: t.json: the plan has no step s9\n"
  })
}

test "a second run is refused for as long as the first is going" with scenarios {
  with_ann_and_bo(() => {
    process = start_slow_run()
    expect run_command("plan.json db") == second_run_refused

    expect version_of("ann") == 1 and version_of("bo") == 1
    expect process.wait_for_exit(1m) == 0
    expect run_command("plan.json db").exit_code == 0
  })
}

test "a history that's edited during a step isn't overwritten" with scenarios {
  with_ann_and_bo(() => {
    process = start_slow_run()
    edited = database([Entry { name: "s1", sql: "patched" }])
    write_file("db/ann.json", edited)
    expect process.wait_for_exit(1m) == 3
    expect process.stdout().contains("history entry 1 (s1) ran other SQL than the official step")
    expect read_file("db/ann.json") == edited
  })
}

test "a plan with a blank down is refused, and the step is named" with scenarios {
  with_invoices([west], [("ember", 1)], () => {
    official = read_file("plan.json") else panic("there's no plan")
    write_file("plan.json", official.replace(`"irreversible":true`, `"down":" \t"`))
    result = run_command("plan.json db")
    expect result.exit_code == 2 and result.stdout == ""
    expect result.stderr.starts_with("migrate: plan.json: the step drop_total has a blank down")
    expect read_file("db/ember.json") == invoices_at(1)
  })
}

test "a rollback crosses a step whose down is only a comment" with scenarios {
  analyze = Step { name: "analyze", up: "ANALYZE invoices", down: "-- nothing to undo" }
  official = Plan { steps: [invoice_steps[0], analyze, invoice_steps[1]], servers: [west] }
  with_plan(official, [("ember", 1)], () => {
    write_troubles("fails.json", [("ember", [on_apply(:error("disk full"), "add_cents")])])
    expect report_of("plan.json db --troubles fails.json", 1) == """
      CUSTOMER  SERVER  FROM  NOW  RESULT
      ember     west       1    1  rolled back: step 3 (add_cents) failed: disk full

      At version 3: 0 of 1. Hand repairs: 0.

      """
  })
}
