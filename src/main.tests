// These tests run the real main on a simulated machine.
import file_details
import tasks
import server/scenarios { CommandResult, read_file, run_command, start_command, wait, write_file }
import ./history { Entry }
import ./plan { Plan, Server, Step }
import ./runs/machine {
  database, demo_servers, demo_versions, invoices_at, refusal, report_of, row_of,
  second_run_refused, version_of, west, with_ann_and_bo, with_invoices, with_plan, write_plan,
}
import ./runs/trouble {
  Effect, Trouble, bad_sql, duplicate_key, earlier_repair_of_bo, long_delay, on_apply, on_read,
  on_undo, start_run, start_slow_run, strand_bo, write_troubles,
}
import ./samples { history_at, invoice_steps }

test "every customer reaches the target, which is the last step by default" with scenarios {
  with_ann_and_bo(() => {
    expect run_command("plan.json db --target 1 --jobs 1") == CommandResult {
      stdout: """
        CUSTOMER  SERVER  FROM  NOW  RESULT
        ann       east       0    1  upgraded
        bo        east       1    1  already at the target

        At version 1: 2 of 2. Hand repairs: 0.

        """,
      stderr: "ann: upgraded\nbo: already at the target\n",
    }

    expect run_command("plan.json db").exit_code == 0
    expect run_command("plan.json db --target 2").exit_code == 1
    expect version_of("ann") == 3 and version_of("bo") == 3
  })
}

test "a database that disagrees or is damaged is left untouched" with scenarios {
  with_ann_and_bo(() => {
    contents = each(database([Entry { name: "s2", sql: "up 2" }]), `{"history": [`, "", "\{}")
    write_file("db/ann.json", contents)
    result = run_command("plan.json db")
    expect result.exit_code == 3 and result.stdout.contains("Hand repairs\n  ann on east\n")
    expect read_file("db/ann.json") == contents
    expect version_of("bo") == 3
  })
}

test "a missing database isn't created, and a name can't leave the folder" with scenarios {
  with_ann_and_bo(() => {
    write_file("outside.json", database([]))
    write_plan("other.json", [Server { name: "east", customers: ["cy", "../outside"] }])
    expect refusal("other.json db").contains("../outside")

    write_plan("other.json", [Server { name: "east", customers: ["cy"] }])
    result = run_command("other.json db")
    expect result.exit_code == 3 and result.stdout.count("?  history can't be read") == 1
    expect read_file("db/cy.json") is none and read_file("outside.json") == database([])
  })
}

test "a bad plan or option is refused before anything is changed" with scenarios {
  with_ann_and_bo(() => {
    write_file("twice.json", `{"steps": [], "servers": [{"name": "s", "customers": ["a", "a"]}]}`)
    expect refusal("twice.json db") == "migrate: twice.json: the customer a is listed twice\n"
    expect refusal("none.json db") == "migrate: \"none.json\": no such file or folder\n"
    expect refusal("plan.json none").contains("no such file or folder")
    expect refusal("plan.json db --target 4")
      == "migrate: --target is 4, but the last version is 3\n"
    expect refusal("plan.json db --jobs 0").contains("--jobs")
    expect refusal("plan.json db --halt-after 0").contains("--halt-after")
    expect refusal("plan.json db --lock-timeout 1m").contains("less than --reply-timeout")
  })
}

test "of two runs at once, one may be refused" with scenarios {
  with_ann_and_bo(() => {
    results = simulate(only: [], () => tasks.map_index(2, _ => run_command("plan.json db")))
    expect results.all(result => result.exit_code == 0 or result == second_run_refused)
    expect version_of("ann") == 3 and version_of("bo") == 3
  })
}

test "after a crash or a disk error, the report is true and the next run finishes" with scenarios {
  with_ann_and_bo(() => {
    first = simulate(() => run_command("plan.json db"))
    for line in first.stdout.lines() {
      if line.words().list() is [name, "east", _, now, ..] and now != "?" {
        expect now == "{version_of(name)}"
      }
    }

    expect run_command("plan.json db").exit_code == 0
    expect version_of("ann") == 3 and version_of("bo") == 3
  })
}

test "a report that can't be printed has its own exit code" with scenarios {
  with_ann_and_bo(() => {
    process = start_command("plan.json db")
    process.close_output()
    expect process.wait_for_exit(1m) == 4
  })
}

// Runs with these troubles for Ann, and returns her row of the report. Bo has to be unharmed.
fn ann_with(troubles: List<Trouble>) -> Text {
  write_troubles("troubles.json", [("ann", troubles)])
  result = run_command("plan.json db --troubles troubles.json --tries 3")
  expect version_of("bo") == 3
  row_of("ann", result.stdout)
}

test "a trouble that passes in time makes no difference" with scenarios {
  with_ann_and_bo(() => {
    effect: Effect = each(:busy, :lost_request, :lost_reply, :slow(900ms), :slow(31s))
    passing = each(on_read(effect, times: 2), on_apply(effect, "s2", times: 2))
    expect ann_with([passing]) == "0 3 upgraded"
    expect version_of("ann") == 3
  })
}

table Lasting | trouble: Trouble        | row: Str                    | version: Int {
  locked      | on_apply(:busy, "s2")   | "0 1 gave up: still busy"   | 1
  too_slow    | on_apply(:slow(30s))    | "0 0 gave up: no reply"     | 0
  deaf        | on_apply(:lost_request) | "0 0 gave up: no reply"     | 0
  mute        | on_apply(:lost_reply)   | "0 3 upgraded"              | 3
  unreadable  | on_read(:error("no"))   | "? ? history can't be read" | 0
}

test "a trouble that lasts is reported" with scenarios {
  with_ann_and_bo(() => {
    case = each(Lasting.all)
    expect ann_with([case.trouble]) == case.row
    expect version_of("ann") == case.version
  })
}

test "a failed database is walked back to its irreversible step" with scenarios {
  with_ann_and_bo(() => {
    failure = on_apply(:error("duplicate key"), "s3")
    effect: Effect = each(:busy, :lost_request, :lost_reply)
    expect ann_with([failure, on_undo(effect, times: 1)])
      == "0 1 rollback stopped at an irreversible step"
    expect version_of("ann") == 1

    expect ann_with([failure]) == "1 1 rolled back: step 3 (s3) failed: duplicate key"
    expect ann_with([failure, on_undo(:error("in use"))]) == "1 2 rollback failed"
    expect version_of("ann") == 2
  })
}

test "troubles with a name that isn't in the plan are refused" with scenarios {
  with_ann_and_bo(() => {
    write_troubles("t.json", [("anne", [])])
    expect refusal("plan.json db --troubles t.json")
      == "migrate: t.json: the plan has no customer anne\n"
    write_troubles("t.json", [("ann", [on_apply(:busy, "s9")])])
    expect refusal("plan.json db --troubles t.json") == "migrate: t.json: the plan has no step s9\n"
  })
}

test "a second run is refused for as long as the first is going" with scenarios {
  with_ann_and_bo(() => {
    process = start_slow_run()
    expect run_command("plan.json db") == second_run_refused

    expect version_of("ann") == 1 and version_of("bo") == 1
    expect process.wait_for_exit(1m) == 0
    expect run_command("plan.json db").exit_code == 0
  })
}

test "a history that's edited during a step isn't overwritten" with scenarios {
  with_ann_and_bo(() => {
    process = start_slow_run()
    edited = database([Entry { name: "s1", sql: "patched" }])
    write_file("db/ann.json", edited)
    expect process.wait_for_exit(1m) == 3
    expect process.stdout().contains("history entry 1 (s1) ran other SQL than the official step")
    expect read_file("db/ann.json") == edited
  })
}

test "a plan with a blank down is refused, and the step is named" with scenarios {
  with_invoices([west], [("ember", 1)], () => {
    official = read_file("plan.json") else panic("there's no plan")
    write_file("plan.json", official.replace(`"irreversible":true`, `"down":" \t"`))
    result = run_command("plan.json db")
    expect result.exit_code == 2 and result.stdout == ""
    expect result.stderr.starts_with("migrate: plan.json: the step drop_total has a blank down")
    expect read_file("db/ember.json") == invoices_at(1)
  })
}

test "a rollback crosses a step whose down is only a comment" with scenarios {
  analyze = Step { name: "analyze", up: "ANALYZE invoices", down: "-- nothing to undo" }
  official = Plan { steps: [invoice_steps[0], analyze, invoice_steps[1]], servers: [west] }
  with_plan(official, [("ember", 1)], () => {
    write_troubles("fails.json", [("ember", [on_apply(:error("disk full"), "add_cents")])])
    expect report_of("plan.json db --troubles fails.json", 1) == """
      CUSTOMER  SERVER  FROM  NOW  RESULT
      ember     west       1    1  rolled back: step 3 (add_cents) failed: disk full

      At version 3: 0 of 1. Hand repairs: 0.

      """
  })
}

// Puts a symbolic link in place of the customer's database.
fn link_database(customer: Str, target: Path) {
  scenarios.remove_file("db/{customer}.json")
  scenarios.main_host().run_function(() => file_details.make_symlink(target, "db/{customer}.json"))
}

test "a database that's a link can't be read, and doesn't count toward the brake" with scenarios {
  with_invoices(demo_servers, demo_versions, () => {
    link_database("acme", "birch.json")
    expect report_of("plan.json db --only acme --only birch --jobs 1 --halt-after 1", 3) == """
      CUSTOMER  SERVER  FROM  NOW  RESULT
      acme      east       ?    ?  history can't be read
      birch     east       2    5  upgraded
      cobalt    east       ?    ?  skipped
      delta     east       ?    ?  skipped
      ember     west       ?    ?  skipped
      fjord     west       ?    ?  skipped
      grove     west       ?    ?  skipped

      Hand repairs
        acme on east
          the history can't be read: "db/acme.json" is a symbolic link
          to do: check the database and its history, and run again

      At version 5: 1 of 2 named. Hand repairs: 1.

      """
  })
}

// When Bo's database becomes a link: before the run, or 10 s into it, with that trouble.
table Linking | trouble: Trouble          | from: Str {
  at_start    | on_read(:busy, times: 0)  | "?"
  in_read     | on_read(long_delay)       | "?"
  in_step     | on_apply(long_delay)      | "1"
  in_pause    | on_apply(:busy, times: 1) | "1"
  in_undo     | on_undo(long_delay)       | "1"
}

test "wherever a link leads and whenever it's made, it's reported and nothing goes through it"
    with scenarios {
  with_ann_and_bo(() => {
    (file, target): (Str, Path) = each(
      ("db/other.json", "other.json"),
      ("db/below/other.json", "below/other.json"),
      ("outside.json", "../outside.json"),
      ("db/other.json/inside", "other.json"),
      ("db/other.json", "nowhere.json"),
      ("db/other.json", "bo.json"),
    )

    contents = database(history_at(each(1, 2, 3)))
    write_file(file, contents)
    case = each(Linking.all)
    if case is :at_start { link_database("bo", target) }
    process = start_run([("bo", [case.trouble, bad_sql])], "--revisit-after 20s --halt-after 1")
    if case is not :at_start { link_database("bo", target) }

    expect process.wait_for_exit(20s) == 3
    expect row_of("bo", process.stdout()) == "{case.from} ? history can't be read"
    expect process.stdout().contains(`"db/bo.json" is a symbolic link`)
    expect not process.stdout().contains("may or may not")
    expect read_file(file) == contents and read_file("db/nowhere.json") is none

    // Only a step that really failed counts toward the brake, or leaves a repair open.
    expect process.stderr().contains("Halted") == (case is :in_undo)
    expect (read_file("db/open-repairs/bo.json") is not none) == (case is :in_undo)
  })
}

test "the folder of databases may be a link" with scenarios {
  with_ann_and_bo(() => {
    scenarios.main_host().run_function(() => file_details.make_symlink("db", "linked"))
    expect run_command("plan.json linked").exit_code == 0
    expect version_of("ann") == 3 and version_of("bo") == 3
  })
}

// Runs twice with step 5 failing, for a customer of that name at version 1. Returns the second run.
fn strand_and_rerun(name: Str) -> CommandResult {
  write_plan("plan.json", [Server { name: "west", customers: [name] }])
  write_troubles("t.json", [(name, [duplicate_key])])
  _ = run_command("plan.json db --troubles t.json")
  run_command("plan.json db --troubles t.json")
}

test "a name that's kept for temporary files is refused" with scenarios {
  with_invoices([], [(".partial-tree-of-a", 1)], () => {
    result = strand_and_rerun(".partial-tree-of-a")
    expect result.exit_code == 2 and result.stdout == ""
    expect result.stderr.contains(".partial-tree-of-a")
    expect read_file("db/.partial-tree-of-a.json") == invoices_at(1)
  })
}

test "a name that only looks like a temporary file's keeps its repair" with scenarios {
  name: Text = each(".partial", ".PARTIAL-tree-of-a")
  with_invoices([], [(name, 1)], () => {
    result = strand_and_rerun(name)
    expect result.exit_code == 3 and result.stdout.contains("an earlier run didn't finish")
  })
}

// Parts of names that mean something to a file system or to the library.
table NamePart | text: Str {
  letter       | "a"
  dot          | "."
  slash        | "/"
  reserved     | ".partial-tree-of-"
  in_capitals  | ".PARTIAL-TREE-OF-"
  extension    | ".json"
  saving       | ".0123456789abcdef.saving~"
  record       | "open-repairs"
  replacement  | "\u{FFFD}"
  as_raw_bytes | "\u{10FEEF}\u{10FEBF}\u{10FEBD}"  // A file's name lists this as the one above.
}

type NameParts = List<NamePart> where 1 <= it.size <= 3

test "every name is either refused as README.md says, or keeps its repair" (parts: NameParts)
    with scenarios {
  name = parts.map(part => part.text).join("")
  with_invoices([], [], () => {
    write_file("db/unused.json", "")
    if name.starts_with(".partial-tree-of-") or name.contains("/") {
      expect strand_and_rerun(name).exit_code == 2
      return
    }

    scenarios.main_host().run_function(() => io.save("db/{name}.json", invoices_at(1)))
    result = strand_and_rerun(name)
    expect result.exit_code == 3 and result.stdout.contains("an earlier run didn't finish")
    expect report_of("plan.json db", 0).contains("upgraded")
    expect scenarios.main_host().run_function(() => io.list_names("db/open-repairs")).is_empty()
  })
}

test "the first bad name is given, even if --only skips it" with scenarios {
  (first, second): (Text, Text) =
    each((".partial-tree-of-a", "north/ember"), ("north/ember", ".partial-tree-of-a"))
  servers = [
    Server { name: "east", customers: ["birch"] },
    Server { name: "west", customers: [".partial", first, second] },
  ]

  with_invoices(servers, [("birch", 2)], () => {
    result = run_command("plan.json db --only birch")
    expect result.exit_code == 2 and result.stdout == ""
    expect result.stderr.contains(first) and not result.stderr.contains(second)
    expect read_file("db/birch.json") == invoices_at(2)
  })
}

test "however the folder is spelled, it's the same run" with scenarios {
  with_ann_and_bo(() => {
    folder = each("db/.", "./db/./.", "db//.", "db/./", "db/../db/.")
    strand_bo()
    write_troubles("t.json", [("bo", [bad_sql])])
    expect report_of("plan.json {folder} --troubles t.json", 3).contains(earlier_repair_of_bo)
    expect report_of("plan.json {folder}", 0).contains("2    3  upgraded")
    expect version_of("bo") == 3 and read_file("db/open-repairs/bo.json") is none

    write_troubles("t.json", [("ann", [on_read(long_delay)])])
    (first, second) = each((folder, "db"), ("db", folder))
    process = start_command("plan.json {first} --troubles t.json")
    wait(10s)
    expect run_command("plan.json {second}") == second_run_refused
    expect process.wait_for_exit(1m) == 0
  })
}

test "a folder that can't be used is named" with scenarios {
  with_ann_and_bo(() => {
    folder = each("nowhere", "plan.json") + each("", "/", "/.")
    expect refusal("plan.json {folder}").contains(folder)
  })
}

test "a repair is opened, listed and closed through a folder that ends in a dot" with scenarios {
  name: Text = each("ember", ".partial")
  servers = [
    Server { name: "east", slots: 2, customers: ["birch"] },
    Server { name: "west", customers: [name] },
  ]

  with_invoices(servers, [("birch", 2), (name, 1)], () => {
    write_troubles("fails.json", [(name, [duplicate_key])])
    (first, second) = each(("db/.", "db"), ("db", "db/."))
    expect report_of("plan.json {first} --troubles fails.json", 3) == """
      CUSTOMER  SERVER  FROM  NOW  RESULT
      birch     east       2    5  upgraded
      {name.pad_end(8)}  west       1    3  rollback stopped at an irreversible step

      Hand repairs
        {name} on west
          step 5 (unique_number) failed: duplicate key
          step 3 (drop_total) is irreversible
          to do: fix the failure and run again, or restore version 1 by hand

      At version 5: 1 of 2. Hand repairs: 1.

      """

    expect report_of("plan.json {second} --troubles fails.json", 3) == """
      CUSTOMER  SERVER  FROM  NOW  RESULT
      birch     east       5    5  already at the target
      {name.pad_end(8)}  west       3    3  rolled back: step 5 (unique_number) failed: duplicate key

      Hand repairs
        {name} on west
          an earlier run didn't finish its rollback
          step 5 (unique_number) failed: duplicate key
          to do: fix the failure and run again, or restore version 1 by hand

      At version 5: 1 of 2. Hand repairs: 1.

      """

    expect report_of("plan.json ./db/./.", 0) == """
      CUSTOMER  SERVER  FROM  NOW  RESULT
      birch     east       5    5  already at the target
      {name.pad_end(8)}  west       3    5  upgraded

      At version 5: 2 of 2. Hand repairs: 0.

      """
  })
}
