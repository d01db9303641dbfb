// Migrating just the customers that --only names.
import server/scenarios { CommandResult, read_file, run_command, write_file }
import ../plan { Server, Wave }
import ./machine {
  canaries, demo_servers, demo_versions, hotfixed, refusal, report_of, version_of, with_ann_and_bo,
  with_invoices, write_plan,
}
import ./trouble { bad_sql, duplicate_key, earlier_repair_of_bo, on_read, write_troubles }

test "only the named customers move, and a skipped one's repair is still listed" with scenarios {
  with_invoices(demo_servers, demo_versions, () => {
    write_troubles("fails.json", [
      ("birch", [duplicate_key]),
      ("cobalt", [duplicate_key]),
      ("ember", [duplicate_key]),
    ])

    expect report_of(
      "plan.json db --target 4 --only grove --only delta --only acme --only grove",
      1,
    ) == """
      CUSTOMER  SERVER  FROM  NOW  RESULT
      acme      east       0    4  upgraded
      birch     east       ?    ?  skipped
      cobalt    east       ?    ?  skipped
      delta     east       5    5  past the target, left alone
      ember     west       ?    ?  skipped
      fjord     west       ?    ?  skipped
      grove     west       4    4  already at the target

      At version 4: 2 of 3 named. Hand repairs: 0.

      """

    expect report_of("plan.json db --troubles fails.json --only ember", 3) == """
      CUSTOMER  SERVER  FROM  NOW  RESULT
      acme      east       ?    ?  skipped
      birch     east       ?    ?  skipped
      cobalt    east       ?    ?  skipped
      delta     east       ?    ?  skipped
      ember     west       1    3  rollback stopped at an irreversible step
      fjord     west       ?    ?  skipped
      grove     west       ?    ?  skipped

      Hand repairs
        ember on west
          step 5 (unique_number) failed: duplicate key
          step 3 (drop_total) is irreversible
          to do: fix the failure and run again, or restore version 1 by hand

      At version 5: 0 of 1 named. Hand repairs: 1.

      """

    saved = read_file("db/open-repairs/ember.json")
    expect report_of("plan.json db --only fjord", 3) == """
      CUSTOMER  SERVER  FROM  NOW  RESULT
      acme      east       ?    ?  skipped
      birch     east       ?    ?  skipped
      cobalt    east       ?    ?  skipped
      delta     east       ?    ?  skipped
      ember     west       ?    ?  skipped
      fjord     west       3    5  upgraded
      grove     west       ?    ?  skipped

      Hand repairs
        ember on west
          an earlier run didn't finish its rollback
          step 5 (unique_number) failed: duplicate key
          to do: fix the failure and run again, or restore version 1 by hand

      At version 5: 1 of 1 named. Hand repairs: 1.

      """
    expect saved is not none and read_file("db/open-repairs/ember.json") == saved

    expect run_command("plan.json db --only birch --only Ember")
      == CommandResult { exit_code: 2, stderr: "migrate: --only: the plan has no customer Ember\n" }

    expect report_of("plan.json db --only ember", 0) == """
      CUSTOMER  SERVER  FROM  NOW  RESULT
      acme      east       ?    ?  skipped
      birch     east       ?    ?  skipped
      cobalt    east       ?    ?  skipped
      delta     east       ?    ?  skipped
      ember     west       3    5  upgraded
      fjord     west       ?    ?  skipped
      grove     west       ?    ?  skipped

      At version 5: 1 of 1 named. Hand repairs: 0.

      """

    expect report_of("plan.json db", 0) == """
      CUSTOMER  SERVER  FROM  NOW  RESULT
      acme      east       4    5  upgraded
      birch     east       2    5  upgraded
      cobalt    east       3    5  upgraded
      delta     east       5    5  already at the target
      ember     west       5    5  already at the target
      fjord     west       5    5  already at the target
      grove     west       4    5  upgraded

      At version 5: 7 of 7. Hand repairs: 0.

      """
  })
}

test "with --only, another database that's missing, damaged or locked doesn't matter"
    with scenarios {
  with_invoices(demo_servers, [("birch", 2), ("cobalt", 3), ("delta", 5), ("ember", 1)], () => {
    write_file("db/fjord.json", "\{\n")
    write_file("db/grove.json", hotfixed)
    write_troubles("busy.json", [("cobalt", [on_read(:busy)]), ("ember", [on_read(:lost_request)])])

    result = run_command("plan.json db --troubles busy.json --only birch")
    expect result.exit_code == 0 and result.stderr == "birch: upgraded\n"
    expect result.stdout == """
      CUSTOMER  SERVER  FROM  NOW  RESULT
      acme      east       ?    ?  skipped
      birch     east       2    5  upgraded
      cobalt    east       ?    ?  skipped
      delta     east       ?    ?  skipped
      ember     west       ?    ?  skipped
      fjord     west       ?    ?  skipped
      grove     west       ?    ?  skipped

      At version 5: 1 of 1 named. Hand repairs: 0.

      """
  })
}

test "naming everyone still counts them as named" with scenarios {
  with_ann_and_bo(() => {
    expect report_of("plan.json db --only bo --only ann", 0)
      .ends_with("At version 3: 2 of 2 named. Hand repairs: 0.\n")
  })
}

test "every name that isn't a customer's is given, once" with scenarios {
  with_ann_and_bo(() => {
    expect refusal("plan.json db --only an --only ann --only east --only an --only ann,bo") == """
      migrate: --only: the plan has no customer an
      migrate: --only: the plan has no customer east
      migrate: --only: the plan has no customer "ann,bo"

      """
  })
}

test "the brake holds back the named customers, and the others stay skipped" with scenarios {
  with_invoices(demo_servers, demo_versions, () => {
    write_troubles("fails.json", [("ember", [duplicate_key]), ("fjord", [duplicate_key])])
    expect report_of(
      "plan.json db --troubles fails.json --halt-after 1 --only grove --only fjord",
      1,
    ) == """
      CUSTOMER  SERVER  FROM  NOW  RESULT
      acme      east       ?    ?  skipped
      birch     east       ?    ?  skipped
      cobalt    east       ?    ?  skipped
      delta     east       ?    ?  skipped
      ember     west       ?    ?  skipped
      fjord     west       3    3  rolled back: step 5 (unique_number) failed: duplicate key
      grove     west       4    4  held back

      Halted by --halt-after 1. Held back: 1.
      At version 5: 0 of 2 named. Hand repairs: 0.

      """
  })
}

test "--only doesn't get past a wave whose skipped customers are too many misses" with scenarios {
  with_invoices(demo_servers, demo_versions, () => {
    write_plan("plan.json", demo_servers, [canaries])
    expect report_of("plan.json db --only birch --only cobalt --only delta", 1) == """
      CUSTOMER  SERVER  FROM  NOW  RESULT
      acme      east       ?    ?  skipped
      birch     east       2    2  held back
      cobalt    east       3    5  upgraded
      delta     east       5    5  already at the target
      ember     west       ?    ?  skipped
      fjord     west       ?    ?  skipped
      grove     west       ?    ?  skipped

      Halted after wave canaries: 1 of 2 missed the target, counting 1 that --only skipped. Held back: 1.
      At version 5: 2 of 3 named. Hand repairs: 0.

      """

    // Either the other canary is named too, or the wave can do without it.
    write_plan("lenient.json", demo_servers, [Wave { ..canaries, may_miss: 1 }])
    arguments = each("plan.json db --only fjord", "lenient.json db")
    expect report_of("{arguments} --only birch --only cobalt", 0).contains("2    5  upgraded")
  })
}

test "a skipped canary is a miss even if it's at the target, until it's named" with scenarios {
  servers = [
    Server { name: "east", slots: 2, customers: ["acme", "birch", "cobalt"] },
    Server { name: "west", customers: ["ember", "fjord"] },
  ]

  versions: List<(Text, Size)> = [
    ("acme", 0),
    ("birch", 2),
    ("cobalt", 3),
    ("ember", 1),
    ("fjord", 5),
  ]
  with_invoices(servers, versions, () => {
    write_plan("plan.json", servers, [canaries])
    expect report_of("plan.json db --only birch --only cobalt", 1) == """
      CUSTOMER  SERVER  FROM  NOW  RESULT
      acme      east       ?    ?  skipped
      birch     east       2    2  held back
      cobalt    east       3    5  upgraded
      ember     west       ?    ?  skipped
      fjord     west       ?    ?  skipped

      Halted after wave canaries: 1 of 2 missed the target, counting 1 that --only skipped. Held back: 1.
      At version 5: 1 of 2 named. Hand repairs: 0.

      """

    expect run_command("plan.json db --target 6") == CommandResult {
      exit_code: 2,
      stderr: "migrate: --target is 6, but the last version is 5\n",
    }

    expect report_of("plan.json db --only birch --only cobalt --only fjord", 0) == """
      CUSTOMER  SERVER  FROM  NOW  RESULT
      acme      east       ?    ?  skipped
      birch     east       2    5  upgraded
      cobalt    east       5    5  already at the target
      ember     west       ?    ?  skipped
      fjord     west       5    5  already at the target

      At version 5: 3 of 3 named. Hand repairs: 0.

      """
  })
}

test "a wave isn't judged if no named customer comes after it" with scenarios {
  with_invoices(demo_servers, demo_versions, () => {
    write_plan("plan.json", demo_servers, [canaries, Wave { name: "early", customers: ["acme"] }])
    result = run_command("plan.json db --only cobalt")
    expect result.exit_code == 0 and result.stderr == "cobalt: upgraded\n"
  })
}

test "no crash or disk error touches a skipped customer's database or repair" with scenarios {
  with_ann_and_bo(() => {
    // A read would close this repair, since Bo is at the version to restore.
    by_hand = `{ "restore": 1, "failed_step": 3, "failure": "step 3 (s3) failed: bad SQL" }`
    write_file("db/open-repairs/bo.json", by_hand)
    write_troubles("t.json", [("ann", [bad_sql])])
    _ = simulate(() => run_command("plan.json db --troubles t.json --only ann"))
    expect report_of("plan.json db --only ann", 3).contains(earlier_repair_of_bo)
    expect read_file("db/open-repairs/bo.json") == by_hand and version_of("bo") == 1
  })
}

test "a damaged repair stops the start, even if it's not a named customer's" with scenarios {
  with_ann_and_bo(() => {
    write_file("db/open-repairs/{each("zinnia", "bo")}.json", "\{\n")
    expect refusal("plan.json db --only ann").contains("damaged")
  })
}
