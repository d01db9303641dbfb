// Waves and the brake.
import server/scenarios { CommandResult, read_file, run_command, write_file }
import ../plan { Server, Wave }
import ./machine {
  canaries, database, demo_servers, demo_versions, hotfixed, invoices_at, report_of, version_of,
  west, with_ann_and_bo, with_invoices, write_plan,
}
import ./trouble {
  Effect, bad_sql, duplicate_key, on_apply, on_read, on_undo, strand_bo, write_troubles,
}

const short_waits = "--lock-timeout 10ms --revisit-after 100ms"

test "canaries that miss halt a bad release, and the next run finishes it" with scenarios {
  with_invoices(demo_servers, demo_versions, () => {
    write_plan("plan.json", demo_servers, [canaries])
    write_file("db/grove.json", hotfixed)
    write_troubles("t.json", demo_versions.map(((name, _)) => (name, [duplicate_key])))
    result = run_command("plan.json db --troubles t.json")
    expect result.exit_code == 3 and result.stdout == """
      CUSTOMER  SERVER  FROM  NOW  RESULT
      acme      east       0    0  held back
      birch     east       2    2  held back
      cobalt    east       3    3  rolled back: step 5 (unique_number) failed: duplicate key
      delta     east       5    5  already at the target
      ember     west       1    1  held back
      fjord     west       3    3  rolled back: step 5 (unique_number) failed: duplicate key
      grove     west       ?    ?  history disagrees, left alone

      Hand repairs
        grove on west
          history entry 2 (hotfix) should be add_cents
          to do: bring the schema and its history in line with the official steps, and run again

      Halted after wave canaries: 2 of 2 missed the target. Held back: 3.
      At version 5: 1 of 7. Hand repairs: 1.

      """
    expect result.stderr.count("Halted") == 1
    expect result.stderr.lines()[2]
      == "Halted after wave canaries: 2 of 2 missed the target. No further step will be applied."

    expect report_of("plan.json db --halt-after 1", 3) == """
      CUSTOMER  SERVER  FROM  NOW  RESULT
      acme      east       0    5  upgraded
      birch     east       2    5  upgraded
      cobalt    east       3    5  upgraded
      delta     east       5    5  already at the target
      ember     west       1    5  upgraded
      fjord     west       3    5  upgraded
      grove     west       ?    ?  history disagrees, left alone

      Hand repairs
        grove on west
          history entry 2 (hotfix) should be add_cents
          to do: bring the schema and its history in line with the official steps, and run again

      At version 5: 6 of 7. Hand repairs: 1.

      """
  })
}

test "each wave is judged by its own customers and its own may_miss" with scenarios {
  versions: List<(Text, Size)> = [
    ("acme", 1),
    ("birch", 3),
    ("cobalt", 0),
    ("delta", 2),
    ("ember", 3),
    ("fjord", 2),
    ("grove", 5),
  ]
  with_invoices(demo_servers, versions, () => {
    write_plan("plan.json", demo_servers, [
      Wave { name: "staff", customers: ["grove"] },
      Wave { name: "early", customers: ["birch", "fjord"], may_miss: 1 },
      Wave { name: "large", customers: ["cobalt", "delta", "ember"], may_miss: 1 },
    ])
    write_troubles("t.json", [
      ("birch", [on_apply(:error("disk full"), "add_number")]),
      ("cobalt", [on_read(:busy)]),
      ("delta", [on_apply(:busy, "add_number")]),
    ])

    expect report_of("plan.json db --troubles t.json {short_waits} --target 4 --tries 2", 1) == """
      CUSTOMER  SERVER  FROM  NOW  RESULT
      acme      east       1    1  held back
      birch     east       3    3  rolled back: step 4 (add_number) failed: disk full
      cobalt    east       ?    ?  gave up: still busy
      delta     east       2    3  gave up: still busy
      ember     west       3    4  upgraded
      fjord     west       2    4  upgraded
      grove     west       5    5  past the target, left alone

      Halted after wave large: 2 of 3 missed the target. Held back: 1.
      At version 4: 2 of 7. Hand repairs: 0.

      """
  })
}

test "a wave's customer that's on no server is refused" with scenarios {
  servers = [Server { name: "east", customers: ["acme", "birch"] }]
  with_invoices(servers, [("acme", 0), ("birch", 2)], () => {
    write_plan("plan.json", servers, [Wave { name: "canaries", customers: ["acme", "zinnia"] }])
    expect run_command("plan.json db") == CommandResult {
      exit_code: 2,
      stderr: "migrate: plan.json: the customer zinnia of the wave canaries is on no server\n",
    }

    expect read_file("db/acme.json") == invoices_at(0)
  })
}

test "the brake counts only failed steps, and the rest are still read" with scenarios {
  servers = [
    Server { name: "east", customers: ["acme", "birch", "cobalt", "delta", "ember", "fjord"] },
  ]
  with_invoices(
    servers,
    [("acme", 3), ("cobalt", 0), ("delta", 1), ("ember", 2), ("fjord", 5)],
    () => {
      write_file("db/birch.json", hotfixed)
      write_troubles("t.json", [
        ("acme", [duplicate_key]),
        ("delta", [duplicate_key]),
        ("ember", [duplicate_key]),
      ])
      expect report_of("plan.json db --troubles t.json --halt-after 2", 3) == """
        CUSTOMER  SERVER  FROM  NOW  RESULT
        acme      east       3    3  rolled back: step 5 (unique_number) failed: duplicate key
        birch     east       ?    ?  history disagrees, left alone
        cobalt    east       0    5  upgraded
        delta     east       1    3  rollback stopped at an irreversible step
        ember     east       2    2  held back
        fjord     east       5    5  already at the target

        Hand repairs
          birch on east
            history entry 2 (hotfix) should be add_cents
            to do: bring the schema and its history in line with the official steps, and run again
          delta on east
            step 5 (unique_number) failed: duplicate key
            step 3 (drop_total) is irreversible
            to do: fix the failure and run again, or restore version 1 by hand

        Halted by --halt-after 2. Held back: 1.
        At version 5: 2 of 6. Hand repairs: 2.

        """

      // The next run judges afresh. Delta is held back, and its repair is still listed.
      write_plan("waves.json", servers, [Wave { name: "canaries", customers: ["acme", "cobalt"] }])
      expect report_of("waves.json db --troubles t.json --halt-after 2", 3) == """
        CUSTOMER  SERVER  FROM  NOW  RESULT
        acme      east       3    3  rolled back: step 5 (unique_number) failed: duplicate key
        birch     east       ?    ?  history disagrees, left alone
        cobalt    east       5    5  already at the target
        delta     east       3    3  held back
        ember     east       2    2  held back
        fjord     east       5    5  already at the target

        Hand repairs
          birch on east
            history entry 2 (hotfix) should be add_cents
            to do: bring the schema and its history in line with the official steps, and run again
          delta on east
            an earlier run didn't finish its rollback
            step 5 (unique_number) failed: duplicate key
            to do: fix the failure and run again, or restore version 1 by hand

        Halted after wave canaries: 1 of 2 missed the target. Held back: 2.
        At version 5: 2 of 6. Hand repairs: 2.

        """
    },
  )
}

test "busy and lost requests, and an earlier run's repair, don't count toward the brake"
    with scenarios {
  with_ann_and_bo(() => {
    strand_bo()
    write_file("db/ann.json", database([]))
    effect: Effect = each(:busy, :lost_request)
    write_troubles("t.json", [("ann", [on_apply(effect)])])
    result = run_command("plan.json db --troubles t.json --tries 1 --jobs 1 --halt-after 1")
    expect result.stdout.contains("gave up") and version_of("bo") == 3
    expect not result.stderr.contains("Halted")
  })
}

test "a customer whose undo fails too counts once toward the brake" with scenarios {
  with_ann_and_bo(() => {
    write_troubles("t.json", [("ann", [bad_sql, on_undo(:error("in use"), "s2")])])
    expect report_of("plan.json db --troubles t.json --jobs 1 --halt-after 2", 3)
      .contains("rollback failed")
    expect version_of("bo") == 3
  })
}

test "the brake stops those that are partway up, but no rollback and no settling" with scenarios {
  servers = [
    Server { name: "east", slots: 2, customers: ["acme", "birch"] },
    Server { name: "west", slots: 2, customers: ["ember", "fjord"] },
  ]

  with_invoices(servers, [("acme", 3), ("birch", 1), ("ember", 4), ("fjord", 2)], () => {
    write_troubles("t.json", [
      (
        "acme",
        [
          on_apply(:slow(800ms), "add_number"),
          duplicate_key,
          on_undo(:busy, times: 1),
          on_undo(:slow(2500ms)),
        ],
      ),
      ("birch", [on_apply(:slow(2s), "add_cents")]),
      ("ember", [on_apply(:lost_reply, times: 1)]),
      ("fjord", [on_apply(:lost_request, times: 1)]),
    ])

    result =
      run_command("plan.json db --troubles t.json {short_waits} --reply-timeout 4s --halt-after 1")
    expect result.exit_code == 1 and result.stdout == """
      CUSTOMER  SERVER  FROM  NOW  RESULT
      acme      east       3    3  rolled back: step 5 (unique_number) failed: duplicate key
      birch     east       1    2  held back
      ember     west       4    5  upgraded
      fjord     west       2    2  held back

      Halted by --halt-after 1. Held back: 2.
      At version 5: 1 of 4. Hand repairs: 0.

      """
    expect result.stderr.starts_with("Halted by --halt-after 1. No further step will be applied.\n")
    expect result.stderr.count("Halted") == 1

    // Being held back opened no repair, and the halt isn't remembered.
    expect read_file("db/open-repairs/birch.json") is none
    expect report_of("plan.json db --halt-after 1", 0).ends_with("4 of 4. Hand repairs: 0.\n")
  })
}

test "if the brake comes before the end of a bad wave, it's the cause" with scenarios {
  servers = [Server { name: "east", slots: 2, customers: ["acme", "birch"] }, west]
  with_invoices(servers, [("acme", 0), ("birch", 4), ("ember", 2)], () => {
    write_plan("plan.json", servers, [Wave { name: "canaries", customers: ["birch"] }])
    write_troubles("t.json", [
      ("birch", [on_apply(:busy, times: 3), duplicate_key]),
      ("ember", [on_read(:busy, times: 1)]),
    ])

    result = run_command("plan.json db --troubles t.json {short_waits} --halt-after 1")
    expect result.stderr.count("Halted") == 1
    expect result.exit_code == 1 and result.stdout == """
      CUSTOMER  SERVER  FROM  NOW  RESULT
      acme      east       0    0  held back
      birch     east       4    4  rolled back: step 5 (unique_number) failed: duplicate key
      ember     west       2    2  held back

      Halted by --halt-after 1. Held back: 2.
      At version 5: 0 of 3. Hand repairs: 0.

      """
  })
}

test "a halt that holds nobody back is only on standard error" with scenarios {
  with_ann_and_bo(() => {
    slow = on_apply(:slow(9s), "s3")
    late = on_read(:slow(1s))
    write_troubles("t.json", [("ann", [slow]), ("bo", [late, bad_sql])])
    result = run_command("plan.json db --troubles t.json --halt-after 1")
    expect result.stderr.count("Halted") == 1 and not result.stdout.contains("Halted")
    expect result.exit_code == 1 and version_of("ann") == 3
  })
}
