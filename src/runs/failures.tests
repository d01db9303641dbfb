// Busy, lost and failed requests, and histories that are wrong.
import server/scenarios { read_file, run_command, write_file }
import ../history { Entry }
import ../plan { Plan, Server, Step }
import ../samples { invoice_steps }
import ./machine {
  database, invoices_at, report_of, row_of, version_of, west, with_ann_and_bo, with_invoices,
  with_plan,
}
import ./trouble {
  Effect, Trouble, duplicate_key, on_apply, on_read, on_undo, start_slow_run, write_troubles,
}

// Runs with these troubles for Ann, and returns her row of the report. Bo has to be unharmed.
fn ann_with(troubles: List<Trouble>) -> Text {
  write_troubles("troubles.json", [("ann", troubles)])
  result = run_command("plan.json db --troubles troubles.json --tries 3")
  expect version_of("bo") == 3
  row_of("ann", result.stdout)
}

test "a trouble that passes in time makes no difference" with scenarios {
  with_ann_and_bo(() => {
    effect: Effect = each(:busy, :lost_request, :lost_reply, :slow(900ms), :slow(31s))
    passing = each(on_read(effect, times: 2), on_apply(effect, "s2", times: 2))
    expect ann_with([passing]) == "0 3 upgraded"
    expect version_of("ann") == 3
  })
}

table Lasting | trouble: Trouble        | row: Str                    | version: Int {
  locked      | on_apply(:busy, "s2")   | "0 1 gave up: still busy"   | 1
  too_slow    | on_apply(:slow(30s))    | "0 0 gave up: no reply"     | 0
  deaf        | on_apply(:lost_request) | "0 0 gave up: no reply"     | 0
  mute        | on_apply(:lost_reply)   | "0 3 upgraded"              | 3
  unreadable  | on_read(:error("no"))   | "? ? history can't be read" | 0
}

test "a trouble that lasts is reported" with scenarios {
  with_ann_and_bo(() => {
    case = each(Lasting.all)
    expect ann_with([case.trouble]) == case.row
    expect version_of("ann") == case.version
  })
}

const two_quick_tries = "--lock-timeout 10ms --reply-timeout 1500ms --revisit-after 50ms --tries 2"

test "a database that stops replying keeps its steps, and needs no repair" with scenarios {
  servers = [Server { name: "east", slots: 4, customers: ["acme", "birch", "cobalt", "delta"] }]
  with_invoices(servers, [("acme", 1), ("birch", 2), ("cobalt", 3), ("delta", 0)], () => {
    write_troubles("t.json", [
      ("acme", [on_apply(:lost_request, "add_number")]),
      ("birch", [on_apply(:slow(1m), "unique_number")]),
      ("cobalt", [on_apply(:lost_reply)]),
      ("delta", [on_read(:lost_reply)]),
    ])

    expect report_of("plan.json db --troubles t.json {two_quick_tries} --halt-after 1", 1) == """
      CUSTOMER  SERVER  FROM  NOW  RESULT
      acme      east       1    3  gave up: no reply
      birch     east       2    4  gave up: no reply
      cobalt    east       3    5  upgraded
      delta     east       ?    ?  gave up: no reply

      At version 5: 1 of 4. Hand repairs: 0.

      """
  })
}

test "a step that stays in doubt needs a repair, and the next run finds what happened"
    with scenarios {
  servers = [Server { name: "east", slots: 4, customers: ["acme", "birch", "cobalt"] }]
  with_invoices(servers, [("acme", 3), ("birch", 3), ("cobalt", 3)], () => {
    one_read: List<Trouble> = [on_read(:slow(1ms), times: 1), on_read(:busy)]
    write_troubles("t.json", [
      ("acme", one_read + [on_apply(:lost_reply)]),
      ("birch", one_read + [duplicate_key, on_undo(:lost_reply)]),
      ("cobalt", one_read + [duplicate_key, on_undo(:lost_request)]),
    ])

    expect report_of("plan.json db --troubles t.json {two_quick_tries}", 3) == """
      CUSTOMER  SERVER  FROM  NOW  RESULT
      acme      east       3    ?  gave up: still busy
      birch     east       3    ?  gave up: still busy
      cobalt    east       3    ?  gave up: still busy

      Hand repairs
        acme on east
          a reply was lost, so step 4 (add_number) may or may not have been applied
          to do: check the database and its history, and run again
        birch on east
          step 5 (unique_number) failed: duplicate key
          a reply was lost, so step 4 (add_number) may or may not have been undone
          to do: fix the failure and run again, or restore version 3 by hand
        cobalt on east
          step 5 (unique_number) failed: duplicate key
          a reply was lost, so step 4 (add_number) may or may not have been undone
          to do: fix the failure and run again, or restore version 3 by hand

      At version 5: 0 of 3. Hand repairs: 3.

      """

    write_troubles("t.json", [("birch", [duplicate_key]), ("cobalt", [duplicate_key])])
    expect report_of("plan.json db --troubles t.json", 3) == """
      CUSTOMER  SERVER  FROM  NOW  RESULT
      acme      east       4    5  upgraded
      birch     east       3    3  rolled back: step 5 (unique_number) failed: duplicate key
      cobalt    east       4    4  rolled back: step 5 (unique_number) failed: duplicate key

      Hand repairs
        cobalt on east
          an earlier run didn't finish its rollback
          step 5 (unique_number) failed: duplicate key
          to do: fix the failure and run again, or restore version 3 by hand

      At version 5: 1 of 3. Hand repairs: 1.

      """
  })
}

test "a failed database is walked back to its irreversible step" with scenarios {
  with_ann_and_bo(() => {
    failure = on_apply(:error("duplicate key"), "s3")
    effect: Effect = each(:busy, :lost_request, :lost_reply)
    expect ann_with([failure, on_undo(effect, times: 1)])
      == "0 1 rollback stopped at an irreversible step"
    expect version_of("ann") == 1

    expect ann_with([failure]) == "1 1 rolled back: step 3 (s3) failed: duplicate key"
    expect ann_with([failure, on_undo(:error("in use"))]) == "1 2 rollback failed"
    expect version_of("ann") == 2
  })
}

test "a rollback crosses a step whose down is only a comment" with scenarios {
  analyze = Step { name: "analyze", up: "ANALYZE invoices", down: "-- nothing to undo" }
  official = Plan { steps: [invoice_steps[0], analyze, invoice_steps[1]], servers: [west] }
  with_plan(official, [("ember", 1)], () => {
    write_troubles("fails.json", [("ember", [on_apply(:error("disk full"), "add_cents")])])
    expect report_of("plan.json db --troubles fails.json", 1) == """
      CUSTOMER  SERVER  FROM  NOW  RESULT
      ember     west       1    1  rolled back: step 3 (add_cents) failed: disk full

      At version 3: 0 of 1. Hand repairs: 0.

      """
  })
}

test "a database that disagrees or is damaged is left untouched" with scenarios {
  with_ann_and_bo(() => {
    contents = each(database([Entry { name: "s2", sql: "up 2" }]), `{"history": [`, "", "\{}")
    write_file("db/ann.json", contents)
    result = run_command("plan.json db")
    expect result.exit_code == 3 and result.stdout.contains("Hand repairs\n  ann on east\n")
    expect read_file("db/ann.json") == contents
    expect version_of("bo") == 3
  })
}

test "each bad history is explained, even where it's past the target" with scenarios {
  servers = [
    Server { name: "east", slots: 2, customers: ["acme", "birch", "cobalt"] },
    Server { name: "west", customers: ["ember", "fjord"] },
  ]

  with_invoices(servers, [("ember", 1), ("fjord", 0)], () => {
    write_file("db/acme.json", invoices_at(4).replace("DROP total", "DROP total CASCADE"))
    notes = Entry { name: "add_notes", sql: "ALTER TABLE invoices ADD notes text" }
    write_file("db/birch.json", database(invoice_steps.map(step => Entry.of(step)) + [notes]))
    write_file("db/zinnia.json", "\{\n")
    write_troubles("t.json", [("ember", [on_read(:error("wrong password"))])])
    expect report_of("plan.json db --troubles t.json --target 2", 3) == """
      CUSTOMER  SERVER  FROM  NOW  RESULT
      acme      east       ?    ?  history disagrees, left alone
      birch     east       ?    ?  history disagrees, left alone
      cobalt    east       ?    ?  history can't be read
      ember     west       ?    ?  history can't be read
      fjord     west       0    2  upgraded

      Hand repairs
        acme on east
          history entry 3 (drop_total) ran other SQL than the official step
          to do: bring the schema and its history in line with the official steps, and run again
        birch on east
          history entry 6 (add_notes) comes after the last official step
          to do: bring the schema and its history in line with the official steps, and run again
        cobalt on east
          the history can't be read: "db/cobalt.json": no such file or folder
          to do: check the database and its history, and run again
        ember on west
          the history can't be read: wrong password
          to do: check the database and its history, and run again

      At version 2: 1 of 5. Hand repairs: 4.

      """
  })
}

test "a history that's edited during a step isn't overwritten" with scenarios {
  with_ann_and_bo(() => {
    process = start_slow_run()
    edited = database([Entry { name: "s1", sql: "patched" }])
    write_file("db/ann.json", edited)
    expect process.wait_for_exit(1m) == 3
    expect process.stdout().contains("history entry 1 (s1) ran other SQL than the official step")
    expect read_file("db/ann.json") == edited
  })
}
