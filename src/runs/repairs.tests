// Open repairs: how they are saved, listed and closed from one run to the next.
import json
import server/scenarios { CommandResult, read_file, run_command, wait, write_file }
import ../plan { Plan, Server }
import ../samples { history_at, invoice_steps, sample_steps }
import ./machine {
  database, refusal, report_of, version_of, west, with_ann_and_bo, with_invoices, with_plan,
}
import ./trouble {
  Trouble, bad_sql, duplicate_key, earlier_repair_of_bo, long_delay, on_apply, on_read, on_undo,
  start_run, strand_bo, write_troubles,
}

// A run that reads no database closes nothing, so it shows what the record holds.
fn blind_report(exit_code: Int) -> Text {
  busy = on_read(:busy)
  write_troubles("busy.json", [("ann", [busy]), ("bo", [busy])])
  report_of("plan.json db --troubles busy.json --tries 1", exit_code)
}

test "an unfinished rollback is in every later report, until its repair closes" with scenarios {
  servers = [Server { name: "east", customers: ["birch", "cobalt"] }, west]
  with_invoices(servers, [("birch", 3), ("cobalt", 3), ("ember", 1)], () => {
    write_file("four_steps.json", json.encode(Plan { steps: invoice_steps[..4], servers }))
    write_troubles("busy.json", [("ember", [on_read(:busy)])])
    write_troubles("fails.json", [
      ("birch", [duplicate_key, on_undo(:error("column in use"), "add_number")]),
      ("cobalt", [duplicate_key]),
      ("ember", [duplicate_key]),
    ])
    write_troubles("other.json", [
      ("birch", [duplicate_key]),
      ("ember", [on_apply(:error("disk full"), "add_number")]),
    ])

    // Two rollbacks don't finish, and one does.
    expect report_of("plan.json db --troubles fails.json", 3) == """
      CUSTOMER  SERVER  FROM  NOW  RESULT
      birch     east       3    4  rollback failed
      cobalt    east       3    3  rolled back: step 5 (unique_number) failed: duplicate key
      ember     west       1    3  rollback stopped at an irreversible step

      Hand repairs
        birch on east
          step 5 (unique_number) failed: duplicate key
          undoing step 4 (add_number) failed: column in use
          to do: fix the failure and run again, or restore version 3 by hand
        ember on west
          step 5 (unique_number) failed: duplicate key
          step 3 (drop_total) is irreversible
          to do: fix the failure and run again, or restore version 1 by hand

      At version 5: 0 of 3. Hand repairs: 2.

      """

    // The same failure comes again.
    expect report_of("plan.json db --troubles fails.json", 3) == """
      CUSTOMER  SERVER  FROM  NOW  RESULT
      birch     east       4    4  rolled back: step 5 (unique_number) failed: duplicate key
      cobalt    east       3    3  rolled back: step 5 (unique_number) failed: duplicate key
      ember     west       3    3  rolled back: step 5 (unique_number) failed: duplicate key

      Hand repairs
        birch on east
          an earlier run didn't finish its rollback
          step 5 (unique_number) failed: duplicate key
          to do: fix the failure and run again, or restore version 3 by hand
        ember on west
          an earlier run didn't finish its rollback
          step 5 (unique_number) failed: duplicate key
          to do: fix the failure and run again, or restore version 1 by hand

      At version 5: 0 of 3. Hand repairs: 2.

      """

    // Birch is at this run's target. Ember isn't read, and this plan lacks the step that failed.
    expect report_of("four_steps.json db --troubles busy.json --tries 1 --lock-timeout 10ms", 3)
      == """
        CUSTOMER  SERVER  FROM  NOW  RESULT
        birch     east       4    4  already at the target
        cobalt    east       3    4  upgraded
        ember     west       ?    ?  gave up: still busy

        Hand repairs
          ember on west
            an earlier run didn't finish its rollback
            step 5 (unique_number) failed: duplicate key
            to do: fix the failure and run again, or restore version 1 by hand

        At version 4: 2 of 3. Hand repairs: 1.

        """

    // Birch's repair stays closed, and Ember's gets a new failure.
    expect report_of("plan.json db --troubles other.json", 3) == """
      CUSTOMER  SERVER  FROM  NOW  RESULT
      birch     east       4    4  rolled back: step 5 (unique_number) failed: duplicate key
      cobalt    east       4    5  upgraded
      ember     west       3    3  rolled back: step 4 (add_number) failed: disk full

      Hand repairs
        ember on west
          an earlier run didn't finish its rollback
          step 4 (add_number) failed: disk full
          to do: fix the failure and run again, or restore version 1 by hand

      At version 5: 1 of 3. Hand repairs: 1.

      """

    // Being past the target closes nothing.
    expect report_of("plan.json db --target 0", 3) == """
      CUSTOMER  SERVER  FROM  NOW  RESULT
      birch     east       4    4  past the target, left alone
      cobalt    east       5    5  past the target, left alone
      ember     west       3    3  past the target, left alone

      Hand repairs
        ember on west
          an earlier run didn't finish its rollback
          step 4 (add_number) failed: disk full
          to do: fix the failure and run again, or restore version 1 by hand

      At version 0: 0 of 3. Hand repairs: 1.

      """

    // The failure has been fixed.
    expect report_of("plan.json db", 0) == """
      CUSTOMER  SERVER  FROM  NOW  RESULT
      birch     east       4    5  upgraded
      cobalt    east       5    5  already at the target
      ember     west       3    5  upgraded

      At version 5: 3 of 3. Hand repairs: 0.

      """
  })
}

test "a repair outlasts a run that's stopped during the rollback" with scenarios {
  with_ann_and_bo(() => {
    process = start_run([("bo", [bad_sql, on_undo(long_delay)])])
    match each("kill", "power cut", "two interrupts") {
      "kill" => process.signal(:kill)
      "power cut" => scenarios.power_loss()
      else => for _ in 0..2 {
        process.signal(:int)
        wait(1s)
      }
    }

    wait(1s)
    expect report_of("plan.json db --troubles t.json", 3).contains(earlier_repair_of_bo)
    expect version_of("bo") == 2
  })
}

test "a repair that FROM closes stays closed, even if that run is killed" with scenarios {
  with_ann_and_bo(() => {
    strand_bo()
    expect blind_report(3).contains(earlier_repair_of_bo)
    write_file("db/bo.json", database(history_at(1)))
    process = start_run([("bo", [on_apply(long_delay, "s3")])])
    process.signal(:kill)
    expect version_of("bo") == 2 and blind_report(1).contains("Hand repairs: 0.")
  })
}

test "a rollback that finished leaves no repair, even if the run is then killed" with scenarios {
  with_ann_and_bo(() => {
    process = start_run([("ann", [on_apply(long_delay)]), ("bo", [bad_sql])])
    process.signal(:kill)
    expect version_of("bo") == 1 and blind_report(1).contains("Hand repairs: 0.")
  })
}

test "a repair closes where an interrupt leaves a database that's set aside" with scenarios {
  with_ann_and_bo(() => {
    write_file("db/open-repairs/bo.json", `{"failed_step": 2, "failure": "x", "restore": 0}`)
    process = start_run([("bo", [on_apply(:busy, "s3")])], "--revisit-after 1h")
    process.signal(:int)
    expect process.wait_for_exit(1s) == 1
    expect version_of("bo") == 2 and blind_report(1).contains("Hand repairs: 0.")
  })
}

test "a record that's damaged or can't be read stops the start" with scenarios {
  with_ann_and_bo(() => {
    (file, named) = each(
      ("db/open-repairs/bo.json", "open-repairs/bo.json"),
      ("db/open-repairs/not_in_plan.json", "open-repairs/not_in_plan.json"),
      ("db/open-repairs/bo.json/inside", "open-repairs/bo.json"),
      ("db/open-repairs", "db/open-repairs"),
    )

    write_file(file, "\{")
    expect refusal("plan.json db").contains(named) and read_file(file) == "\{"
  })
}

test "if the record can't be saved, the rollback goes on and says so" with scenarios {
  with_ann_and_bo(() => {
    process = start_run([("bo", [on_read(long_delay), bad_sql])])
    write_file("db/open-repairs", "in the way")
    expect process.wait_for_exit(1m) == 1
    expect process.stderr().count("bo: the repair record couldn't be saved: ") == 1
    expect version_of("ann") == 3 and version_of("bo") == 1
  })
}

test "no crash or disk error loses a repair whose failure is being replaced" with scenarios {
  with_ann_and_bo(() => {
    strand_bo()
    write_troubles("t.json", [("bo", [on_apply(:error("worse SQL"), "s3")])])
    _ = simulate(() => run_command("plan.json db --troubles t.json"))
    expect blind_report(3).replace("worse", "bad").contains(earlier_repair_of_bo)
  })
}

type Version = Size where it <= 5

// What happens to a run besides its failing step. Steps that it doesn't reach do no harm.
type Mishap =
  | nothing
  | set_by_hand(Version)
  | target(Version)
  | not_in_plan
  | never_read
  | undo_fails
  | killed_in_undo
  | killed_in_step(StepName)

type StepName = s1 | s2 | s3 | s4 | s5
data Run { failing: StepName, mishap: Mishap }
data OpenRepair { step: Int, restore: Int, failure: Text }

// Gives Ann and Bo the same troubles. Returns none if the run was killed.
fn perform(run: Run, target: Int, reason: Str) -> CommandResult? {
  first: List<Trouble> = match run.mishap {
    :never_read => [on_read(:busy)]
    :undo_fails => [on_undo(:error("in use"))]
    :killed_in_undo => [on_undo(long_delay)]
    :killed_in_step(step) => [on_apply(long_delay, step.name)]
    :nothing | :set_by_hand(_) | :target(_) | :not_in_plan => []
  }

  script = first + [on_apply(:error(reason), run.failing.name)]
  process = start_run([("ann", script), ("bo", script)], "--tries 1 --target {target}")
  if process.stdout().is_empty() {
    process.signal(:kill)
    return none
  }

  CommandResult {
    exit_code: process.wait_for_exit(1s) else panic("it has reported"),
    stdout: process.stdout(),
  }
}

fn closes(open: OpenRepair?, version: Int, target: Int) -> Bool {
  open is some(repair)
    and (version == target or version >= repair.step or version <= repair.restore)
}

test "over several runs, the repairs agree with a model" (start: Version, runs: [Run; 6])
    with scenarios {
  steps = sample_steps(5, irreversible: [2])
  servers = [Server { name: "east", slots: 2, customers: ["ann", "bo"] }]
  with_plan(Plan { steps, servers }, [("ann", start), ("bo", start)], () => {
    write_file("nobody.json", json.encode(Plan { steps, servers: [] }))

    var open: OpenRepair? = none
    for index, run in runs {
      if run.mishap is :not_in_plan {
        expect not report_of("nobody.json db", 0).contains("ann")
        continue
      }

      if run.mishap is :set_by_hand(version) {
        for name in ["ann", "bo"] { write_file("db/{name}.json", database(history_at(version))) }
      }

      // Bo's repair is dismissed before every run, and that makes no difference to the work.
      if read_file("db/open-repairs/bo.json") is not none {
        scenarios.remove_file("db/open-repairs/bo.json")
      }

      from = version_of("ann")
      target: Int = if run.mishap is :target(version) { version } else { 5 }
      result = perform(run, target, "error {index}")
      now = version_of("ann")
      expect version_of("bo") == now

      step = Int(run.failing) + 1
      was_read = run.mishap is not :never_read
      was_cut_off = run.mishap is :killed_in_step(_) and result is none
      if was_read and closes(open, from, target) { open = none }
      is_earlier = open is not none
      if was_read and not was_cut_off and from < step <= target and (is_earlier or now != from) {
        open = OpenRepair {
          step,
          restore: open?.restore else from,
          failure: "step {step} (s{step}) failed: error {index}",
        }
      }

      CommandResult { exit_code, stdout, .. } = result else continue
      if was_read and is_earlier and closes(open, now, target) { open = none }
      expect (exit_code == 3) == (open is not none)
      expect stdout.count("ann on east") == if open is none { 0 } else { 1 }
      expect stdout.count("an earlier run") == if is_earlier and open is not none { 1 } else { 0 }
      if open is some(repair) {
        heading = if is_earlier { "    an earlier run didn't finish its rollback\n" } else { "" }
        of_ann = stdout.cut_text("bo on east").0
        expect of_ann.contains("  ann on east\n{heading}    {repair.failure}\n")
        expect of_ann.contains("or restore version {repair.restore} by hand\n")
      }
    }
  })
}
