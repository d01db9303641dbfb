// A plain run of the real main, and what keeps one from starting. runs/ has a file for each other
// subject, and the helpers.
import tasks
import server/scenarios { CommandResult, read_file, run_command, start_command, write_file }
import ./runs/machine {
  invoices_at, refusal, second_run_refused, version_of, west, with_ann_and_bo, with_invoices,
}
import ./runs/trouble { on_apply, start_slow_run, write_troubles }

test "every customer reaches the target, which is the last step by default" with scenarios {
  with_ann_and_bo(() => {
    expect run_command("plan.json db --target 1 --jobs 1") == CommandResult {
      stdout: """
        CUSTOMER  SERVER  FROM  NOW  RESULT
        ann       east       0    1  upgraded
        bo        east       1    1  already at the target

        At version 1: 2 of 2. Hand repairs: 0.

        """,
      stderr: "ann: upgraded\nbo: already at the target\n",
    }

    expect run_command("plan.json db").exit_code == 0
    expect run_command("plan.json db --target 2").exit_code == 1
    expect version_of("ann") == 3 and version_of("bo") == 3
  })
}

test "after a crash or a disk error, the report is true and the next run finishes" with scenarios {
  with_ann_and_bo(() => {
    first = simulate(() => run_command("plan.json db"))
    for line in first.stdout.lines() {
      if line.words().list() is [name, "east", _, now, ..] and now != "?" {
        expect now == "{version_of(name)}"
      }
    }

    expect run_command("plan.json db").exit_code == 0
    expect version_of("ann") == 3 and version_of("bo") == 3
  })
}

test "a report that can't be printed has its own exit code" with scenarios {
  with_ann_and_bo(() => {
    process = start_command("plan.json db")
    process.close_output()
    expect process.wait_for_exit(1m) == 4
  })
}

test "a bad plan or option is refused before anything is changed" with scenarios {
  with_ann_and_bo(() => {
    write_file("twice.json", `{"steps": [], "servers": [{"name": "s", "customers": ["a", "a"]}]}`)
    expect refusal("twice.json db") == "migrate: twice.json: the customer a is listed twice\n"
    expect refusal("none.json db") == "migrate: \"none.json\": no such file or folder\n"
    expect refusal("plan.json none").contains("no such file or folder")
    expect refusal("plan.json db --target 4")
      == "migrate: --target is 4, but the last version is 3\n"
    expect refusal("plan.json db --jobs 0").contains("--jobs")
    expect refusal("plan.json db --halt-after 0").contains("--halt-after")
    expect refusal("plan.json db --lock-timeout 1m").contains("less than --reply-timeout")
  })
}

test "a plan with a blank down is refused, and the step is named" with scenarios {
  with_invoices([west], [("ember", 1)], () => {
    official = read_file("plan.json") else panic("there's no plan")
    write_file("plan.json", official.replace(`"irreversible":true`, `"down":" \t"`))
    result = run_command("plan.json db")
    expect result.exit_code == 2 and result.stdout == ""
    expect result.stderr.starts_with("migrate: plan.json: the step drop_total has a blank down")
    expect read_file("db/ember.json") == invoices_at(1)
  })
}

test "troubles with a name that isn't in the plan are refused" with scenarios {
  with_ann_and_bo(() => {
    write_troubles("t.json", [("anne", [])])
    expect refusal("plan.json db --troubles t.json")
      == "migrate: t.json: the plan has no customer anne\n"
    write_troubles("t.json", [("ann", [on_apply(:busy, "s9")])])
    expect refusal("plan.json db --troubles t.json") == "migrate: t.json: the plan has no step s9\n"
  })
}

test "of two runs at once, one may be refused" with scenarios {
  with_ann_and_bo(() => {
    results = simulate(only: [], () => tasks.map_index(2, _ => run_command("plan.json db")))
    expect results.all(result => result.exit_code == 0 or result == second_run_refused)
    expect version_of("ann") == 3 and version_of("bo") == 3
  })
}

test "a second run is refused for as long as the first is going" with scenarios {
  with_ann_and_bo(() => {
    process = start_slow_run()
    expect run_command("plan.json db") == second_run_refused

    expect version_of("ann") == 1 and version_of("bo") == 1
    expect process.wait_for_exit(1m) == 0
    expect run_command("plan.json db").exit_code == 0
  })
}
