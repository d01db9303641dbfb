// What a Ctrl-C, a SIGTERM or a hangup does to a run.
import unix { SignalKind }
import server/scenarios { HostProcess, read_file, run_command, start_command, wait, write_file }
import ../plan { Server, Wave }
import ../samples { history_at }
import ./machine {
  database, demo_servers, demo_versions, row_of, version_of, with_ann_and_bo, with_invoices,
  write_plan,
}
import ./trouble {
  Effect, Request, Trouble, bad_sql, duplicate_key, long_delay, on_apply, on_read, on_undo,
  start_run, start_slow_run, write_troubles,
}

table Interrupt | signal: SignalKind {
  ctrl_c        | :int
  terminate     | :term
  hangup        | :hup
}

fn expect_cobalt_rolled_back(process: HostProcess) {
  expect process.wait_for_exit(1m) == 1
  expect process.stdout().lines()[3]
    == "cobalt    east       3    3  rolled back: step 5 (unique_number) failed: duplicate key"
  expect read_file("db/open-repairs/cobalt.json") is none
}

test "an interrupt lets the database that's under way finish, and starts no other" with scenarios {
  with_ann_and_bo(() => {
    process = start_slow_run()
    process.signal(each(:int, :term, :hup))
    expect process.wait_for_exit(1m) == 1
    expect process.stdout().lines()[1..3]
      == ["ann       east       0    3  upgraded", "bo        east       ?    ?  interrupted"]
    expect process.stderr().lines() == [
      "finishing the databases that are under way; interrupt again to stop at once",
      "ann: upgraded",
    ]
    expect version_of("ann") == 3 and version_of("bo") == 1
  })
}

test "an interrupt doesn't wait for a database that's set aside" with scenarios {
  with_ann_and_bo(() => {
    process = start_run([("ann", [on_apply(:busy, "s2")])], "--revisit-after 1h")
    process.signal(:int)
    expect process.wait_for_exit(1s) == 1
    expect process.stdout().lines()[1] == "ann       east       0    1  interrupted"
    expect process.stderr().contains("ann: set aside\n")
  })
}

test "an interrupt isn't a halt, and begins no further wave" with scenarios {
  with_invoices(demo_servers, [("acme", 0), ("fjord", 3)], () => {
    write_plan("plan.json", demo_servers, [Wave { name: "canary", customers: ["fjord"] }])
    slow = on_apply(long_delay, "add_number")
    process = start_run([("fjord", each([slow], [slow, duplicate_key]))])
    process.signal(:int)
    expect process.wait_for_exit(1m) == 1
    expect process.stdout().count("?  interrupted") == 6
    expect not (process.stdout() + process.stderr()).contains("Halted")
  })
}

test "a skipped customer stays skipped after an interrupt" with scenarios {
  with_ann_and_bo(() => {
    write_troubles("t.json", [("ann", [on_apply(long_delay, "s2")])])
    process = start_command("plan.json db --troubles t.json --only ann")
    (interrupts, exit_code) = each((1, 0), (2, 3))
    for _ in 0..interrupts {
      wait(5s)
      process.signal(:int)
    }

    expect process.wait_for_exit(1m) == exit_code
    expect process.stdout().lines()[2] == "bo        east       ?    ?  skipped"
  })
}

test "one interrupt in the pause of a rollback lets it finish" with scenarios {
  with_invoices(demo_servers, demo_versions, () => {
    troubles: List<Trouble> = [duplicate_key, on_undo(:busy, times: 1)]
    process = start_run([("cobalt", troubles)], "--only cobalt", running_for: 3s)
    expect process.stderr() == "cobalt: set aside\n"
    process.signal(:int)
    expect_cobalt_rolled_back(process)
  })
}

test "a rollback that's set aside after the interrupt is waited for, and nobody else is"
    with scenarios {
  servers = [Server { name: "east", customers: ["acme", "birch", "cobalt", "fjord"] }]
  with_invoices(servers, demo_versions, () => {
    troubles: List<(Text, List<Trouble>)> = [
      ("acme", [on_apply(:busy, "add_cents", times: 1)]),
      ("birch", [on_read(:busy, times: 1)]),
      ("cobalt", [on_apply(long_delay, "add_number"), duplicate_key, on_undo(:busy, times: 1)]),
    ]

    pause = each("1s", "1m")
    process = start_run(troubles, "--revisit-after {pause}")
    process.signal(:int)
    expect process.wait_for_exit(2m) == 1 and process.stdout() == """
      CUSTOMER  SERVER  FROM  NOW  RESULT
      acme      east       0    1  interrupted
      birch     east       ?    ?  interrupted
      cobalt    east       3    3  rolled back: step 5 (unique_number) failed: duplicate key
      fjord     east       ?    ?  interrupted

      At version 5: 0 of 4. Hand repairs: 0.

      """
  })
}

table Doubt    | loss: Trouble                 | options: Str | row: Str {
  not_applied  | on_apply(:lost_request, "s2") | "--target 2" | "0 1 interrupted"
  applied      | on_apply(:lost_reply, "s1")   | "--target 2" | "0 1 interrupted"
  last_applied | on_apply(:lost_reply, "s2")   | "--target 2" | "0 2 upgraded"
  out_of_tries | on_apply(:lost_reply, "s2")   | "--tries 2"  | "0 ? gave up: still busy"
  not_undone   | on_undo(:lost_request, "s2")  | "--tries 4"  | "0 1 rollback stopped at an irreversible step"
  undone       | on_undo(:lost_reply, "s2")    | "--tries 4"  | "0 1 rollback stopped at an irreversible step"
}

test "after an interrupt, a step in doubt is settled, and no other is applied" with scenarios {
  with_ann_and_bo(() => {
    case = each(Doubt.all)

    // The request or its reply is lost, and the next two reads are busy. So in the first pause,
    // that step is still in doubt.
    troubles: List<Trouble> = [
      Trouble { ..case.loss, times: 1 },
      on_read(:slow(1ms), times: 1),
      on_read(:busy, times: 2),
      bad_sql,
    ]

    process = start_run([("ann", troubles)], "--reply-timeout 4s {case.options}", running_for: 7s)
    process.signal(:int)

    // The pause of 5 s began 1 s ago.
    expect process.wait_for_exit(3s) is none and process.wait_for_exit(1m) is not none
    expect row_of("ann", process.stdout()) == case.row
    expect process.stdout().contains("may or may not") == (case is :out_of_tries)
  })
}

test "a second interrupt stops at once, and reports the step that's in doubt" with scenarios {
  with_ann_and_bo(() => {
    process = start_slow_run()
    process.signal(:int)
    wait(1s)
    process.signal(:int)
    expect process.wait_for_exit(1s) == 3
    expect process.stdout().contains("step 2 (s2) may or may not have been applied")
  })
}

test "a second interrupt stops at once, in a pause or in a revisit" with scenarios {
  with_ann_and_bo(() => {
    script: List<Trouble> = [bad_sql, on_undo(:busy)]
    pause = each("1h", "0s")
    process = start_run(
      [("ann", script), ("bo", script)],
      "--jobs 1 --revisit-after {pause}",
      running_for: 5s,
    )
    process.signal(:int)
    expect process.wait_for_exit(2s) is none
    process.signal(:term)
    expect process.wait_for_exit(1s) == 3
    expect process.stdout().count("  interrupted\n") == 2
    expect version_of("ann") == 2 and version_of("bo") == 2
  })
}

test "after any interrupt and any hangups, a Ctrl-C or SIGTERM stops at once" with scenarios {
  with_ann_and_bo(() => {
    process = start_slow_run()
    process.signal(each(Interrupt.all).signal)
    for _ in 0..each(0..3) {
      wait(1s)
      process.signal(:hup)
    }

    expect process.wait_for_exit(1s) is none
    process.signal(each(:int, :term))
    expect process.wait_for_exit(1s) == 3
  })
}

test "a hangup after an interrupt lets the rollback finish" with scenarios {
  with_invoices(demo_servers, demo_versions, () => {
    troubles: List<Trouble> = [duplicate_key, on_undo(long_delay)]
    process = start_run([("cobalt", troubles)], "--only cobalt", running_for: 3s)
    process.signal(each(:hup, :int, :term))
    wait(1ms)
    process.signal(:hup)
    expect_cobalt_rolled_back(process)
  })
}

// Something that holds up a customer's requests so many times, and then passes.
data Snag { on: Request, kind: SnagKind, times: Few }
type Few = Int where 1 <= it <= 3
type Seconds = Int where 0 <= it <= 20

table SnagKind | effect: Effect {
  busy         | :busy
  lost_request | :lost_request
  lost_reply   | :lost_reply
  slow         | :slow(3s)
}

fn troubles_of(snags: [Snag]) -> List<Trouble> {
  snags.map(snag => Trouble { on: snag.on, effect: snag.kind.effect, times: snag.times })
}

// A second folder with the same databases, for a run to compare with.
fn write_twin_folder() {
  write_file("twin/ann.json", database([]))
  write_file("twin/bo.json", database(history_at(1)))
}

test "once a run is interrupted, hangups make no difference to it" (
  snags: [Snag; 3],
  first: Interrupt,
  after: Seconds,
  gaps: [Seconds; 3],
) with scenarios {
  with_ann_and_bo(() => {
    script = troubles_of(snags) + [bad_sql]
    write_troubles("t.json", [("ann", script), ("bo", script)])
    write_twin_folder()

    options = "--troubles t.json --reply-timeout 4s --jobs 1"
    (process, twin) =
      (start_command("plan.json db {options}"), start_command("plan.json twin {options}"))
    wait(1s * after + 500ms)
    for run in [process, twin] { run.signal(first.signal) }
    for gap in gaps {
      wait(200ms * gap + 1ms)
      process.signal(:hup)
    }

    expect process.wait_for_exit(5m) == (twin.wait_for_exit(5m) else panic("it never ended"))
    expect process.stdout() == twin.stdout()
  })
}

test "one interrupt leaves each database as a whole run would, or else with nothing to repair" (
  of_ann: [Snag; 3],
  of_bo: [Snag; 3],
  has_failure: Bool,
  jobs: Few,
  first: Interrupt,
  after: Seconds,
) with scenarios {
  with_ann_and_bo(() => {
    failure: List<Trouble> = if has_failure { [bad_sql] } else { [] }
    write_troubles("t.json", [
      ("ann", troubles_of(of_ann) + failure),
      ("bo", troubles_of(of_bo) + failure),
    ])
    write_twin_folder()

    options = "--troubles t.json --reply-timeout 4s --tries 4 --jobs {jobs}"
    whole = run_command("plan.json twin {options}").stdout
    process = start_command("plan.json db {options}")
    wait(2s * after + 500ms)
    process.signal(first.signal)
    wait(1s)
    process.signal(:hup)
    expect process.wait_for_exit(10m) is not none

    for name in ["ann", "bo"] {
      row = row_of(name, process.stdout())
      if row == row_of(name, whole) { continue }
      expect row == "? ? interrupted" or row.ends_with(" {version_of(name)} interrupted")
      expect not process.stdout().contains("{name} on east")
    }
  })
}
