// Symbolic links, customers' names and the spellings of the folder.
import file_details
import io
import server/scenarios { CommandResult, read_file, run_command, start_command, wait, write_file }
import ../plan { Server }
import ../samples { history_at }
import ./machine {
  database, demo_servers, demo_versions, invoices_at, refusal, report_of, row_of,
  second_run_refused, version_of, with_ann_and_bo, with_invoices, write_plan,
}
import ./trouble {
  Trouble, bad_sql, duplicate_key, earlier_repair_of_bo, long_delay, on_apply, on_read, on_undo,
  start_run, strand_bo, write_troubles,
}

// Puts a symbolic link in place of the customer's database.
fn link_database(customer: Str, target: Path) {
  scenarios.remove_file("db/{customer}.json")
  scenarios.main_host().run_function(() => file_details.make_symlink(target, "db/{customer}.json"))
}

test "a database that's a link can't be read, and doesn't count toward the brake" with scenarios {
  with_invoices(demo_servers, demo_versions, () => {
    link_database("acme", "birch.json")
    expect report_of("plan.json db --only acme --only birch --jobs 1 --halt-after 1", 3) == """
      CUSTOMER  SERVER  FROM  NOW  RESULT
      acme      east       ?    ?  history can't be read
      birch     east       2    5  upgraded
      cobalt    east       ?    ?  skipped
      delta     east       ?    ?  skipped
      ember     west       ?    ?  skipped
      fjord     west       ?    ?  skipped
      grove     west       ?    ?  skipped

      Hand repairs
        acme on east
          the history can't be read: "db/acme.json" is a symbolic link
          to do: check the database and its history, and run again

      At version 5: 1 of 2 named. Hand repairs: 1.

      """
  })
}

// When Bo's database becomes a link: before the run, or 10 s into it, with that trouble.
table Linking | trouble: Trouble          | from: Str {
  at_start    | on_read(:busy, times: 0)  | "?"
  in_read     | on_read(long_delay)       | "?"
  in_step     | on_apply(long_delay)      | "1"
  in_pause    | on_apply(:busy, times: 1) | "1"
  in_undo     | on_undo(long_delay)       | "1"
}

test "wherever a link leads and whenever it's made, it's reported and nothing goes through it"
    with scenarios {
  with_ann_and_bo(() => {
    (file, target): (Str, Path) = each(
      ("db/other.json", "other.json"),
      ("db/below/other.json", "below/other.json"),
      ("outside.json", "../outside.json"),
      ("db/other.json/inside", "other.json"),
      ("db/other.json", "nowhere.json"),
      ("db/other.json", "bo.json"),
    )

    contents = database(history_at(each(1, 2, 3)))
    write_file(file, contents)
    case = each(Linking.all)
    if case is :at_start { link_database("bo", target) }
    process = start_run([("bo", [case.trouble, bad_sql])], "--revisit-after 20s --halt-after 1")
    if case is not :at_start { link_database("bo", target) }

    expect process.wait_for_exit(20s) == 3
    expect row_of("bo", process.stdout()) == "{case.from} ? history can't be read"
    expect process.stdout().contains(`"db/bo.json" is a symbolic link`)
    expect not process.stdout().contains("may or may not")
    expect read_file(file) == contents and read_file("db/nowhere.json") is none

    // Only a step that really failed counts toward the brake, or leaves a repair open.
    expect process.stderr().contains("Halted") == (case is :in_undo)
    expect (read_file("db/open-repairs/bo.json") is not none) == (case is :in_undo)
  })
}

test "the folder of databases may be a link" with scenarios {
  with_ann_and_bo(() => {
    scenarios.main_host().run_function(() => file_details.make_symlink("db", "linked"))
    expect run_command("plan.json linked").exit_code == 0
    expect version_of("ann") == 3 and version_of("bo") == 3
  })
}

// Runs twice with step 5 failing, for a customer of that name at version 1. Returns the second run.
fn strand_and_rerun(name: Str) -> CommandResult {
  write_plan("plan.json", [Server { name: "west", customers: [name] }])
  write_troubles("t.json", [(name, [duplicate_key])])
  _ = run_command("plan.json db --troubles t.json")
  run_command("plan.json db --troubles t.json")
}

test "a missing database isn't created, and a name can't leave the folder" with scenarios {
  with_ann_and_bo(() => {
    write_file("outside.json", database([]))
    write_plan("other.json", [Server { name: "east", customers: ["cy", "../outside"] }])
    expect refusal("other.json db").contains("../outside")

    write_plan("other.json", [Server { name: "east", customers: ["cy"] }])
    result = run_command("other.json db")
    expect result.exit_code == 3 and result.stdout.count("?  history can't be read") == 1
    expect read_file("db/cy.json") is none and read_file("outside.json") == database([])
  })
}

test "a name that's kept for temporary files is refused" with scenarios {
  with_invoices([], [(".partial-tree-of-a", 1)], () => {
    result = strand_and_rerun(".partial-tree-of-a")
    expect result.exit_code == 2 and result.stdout == ""
    expect result.stderr.contains(".partial-tree-of-a")
    expect read_file("db/.partial-tree-of-a.json") == invoices_at(1)
  })
}

test "a name that only looks like a temporary file's keeps its repair" with scenarios {
  name: Text = each(".partial", ".PARTIAL-tree-of-a")
  with_invoices([], [(name, 1)], () => {
    result = strand_and_rerun(name)
    expect result.exit_code == 3 and result.stdout.contains("an earlier run didn't finish")
  })
}

test "the first bad name is given, even if --only skips it" with scenarios {
  (first, second): (Text, Text) =
    each((".partial-tree-of-a", "north/ember"), ("north/ember", ".partial-tree-of-a"))
  servers = [
    Server { name: "east", customers: ["birch"] },
    Server { name: "west", customers: [".partial", first, second] },
  ]

  with_invoices(servers, [("birch", 2)], () => {
    result = run_command("plan.json db --only birch")
    expect result.exit_code == 2 and result.stdout == ""
    expect result.stderr.contains(first) and not result.stderr.contains(second)
    expect read_file("db/birch.json") == invoices_at(2)
  })
}

// Parts of names that mean something to a file system or to the library.
table NamePart | text: Str {
  letter       | "a"
  dot          | "."
  slash        | "/"
  reserved     | ".partial-tree-of-"
  in_capitals  | ".PARTIAL-TREE-OF-"
  extension    | ".json"
  saving       | ".0123456789abcdef.saving~"
  record       | "open-repairs"
  replacement  | "\u{FFFD}"
  as_raw_bytes | "\u{10FEEF}\u{10FEBF}\u{10FEBD}"  // A file's name lists this as the one above.
}

type NameParts = List<NamePart> where 1 <= it.size <= 3

test "every name is either refused as README.md says, or keeps its repair" (parts: NameParts)
    with scenarios {
  name = parts.map(part => part.text).join("")
  with_invoices([], [], () => {
    write_file("db/unused.json", "")
    if name.starts_with(".partial-tree-of-") or name.contains("/") {
      expect strand_and_rerun(name).exit_code == 2
      return
    }

    scenarios.main_host().run_function(() => io.save("db/{name}.json", invoices_at(1)))
    result = strand_and_rerun(name)
    expect result.exit_code == 3 and result.stdout.contains("an earlier run didn't finish")
    expect report_of("plan.json db", 0).contains("upgraded")
    expect scenarios.main_host().run_function(() => io.list_names("db/open-repairs")).is_empty()
  })
}

test "however the folder is spelled, it's the same run" with scenarios {
  with_ann_and_bo(() => {
    folder = each("db/.", "./db/./.", "db//.", "db/./", "db/../db/.")
    strand_bo()
    write_troubles("t.json", [("bo", [bad_sql])])
    expect report_of("plan.json {folder} --troubles t.json", 3).contains(earlier_repair_of_bo)
    expect report_of("plan.json {folder}", 0).contains("2    3  upgraded")
    expect version_of("bo") == 3 and read_file("db/open-repairs/bo.json") is none

    write_troubles("t.json", [("ann", [on_read(long_delay)])])
    (first, second) = each((folder, "db"), ("db", folder))
    process = start_command("plan.json {first} --troubles t.json")
    wait(10s)
    expect run_command("plan.json {second}") == second_run_refused
    expect process.wait_for_exit(1m) == 0
  })
}

test "a folder that can't be used is named" with scenarios {
  with_ann_and_bo(() => {
    folder = each("nowhere", "plan.json") + each("", "/", "/.")
    expect refusal("plan.json {folder}").contains(folder)
  })
}

test "a repair is opened, listed and closed through a folder that ends in a dot" with scenarios {
  name: Text = each("ember", ".partial")
  servers = [
    Server { name: "east", slots: 2, customers: ["birch"] },
    Server { name: "west", customers: [name] },
  ]

  with_invoices(servers, [("birch", 2), (name, 1)], () => {
    write_troubles("fails.json", [(name, [duplicate_key])])
    (first, second) = each(("db/.", "db"), ("db", "db/."))
    expect report_of("plan.json {first} --troubles fails.json", 3) == """
      CUSTOMER  SERVER  FROM  NOW  RESULT
      birch     east       2    5  upgraded
      {name.pad_end(8)}  west       1    3  rollback stopped at an irreversible step

      Hand repairs
        {name} on west
          step 5 (unique_number) failed: duplicate key
          step 3 (drop_total) is irreversible
          to do: fix the failure and run again, or restore version 1 by hand

      At version 5: 1 of 2. Hand repairs: 1.

      """

    expect report_of("plan.json {second} --troubles fails.json", 3) == """
      CUSTOMER  SERVER  FROM  NOW  RESULT
      birch     east       5    5  already at the target
      {name.pad_end(8)}  west       3    3  rolled back: step 5 (unique_number) failed: duplicate key

      Hand repairs
        {name} on west
          an earlier run didn't finish its rollback
          step 5 (unique_number) failed: duplicate key
          to do: fix the failure and run again, or restore version 1 by hand

      At version 5: 1 of 2. Hand repairs: 1.

      """

    expect report_of("plan.json ./db/./.", 0) == """
      CUSTOMER  SERVER  FROM  NOW  RESULT
      birch     east       5    5  already at the target
      {name.pad_end(8)}  west       3    5  upgraded

      At version 5: 2 of 2. Hand repairs: 0.

      """
  })
}
