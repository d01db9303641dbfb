// These tests run the real main on a simulated machine.
import server/scenarios { CommandResult, run_command, write_file }

test "a plan is read, and a bad one is refused" with scenarios {
  scenarios.run(main, autostart: false, () => {
    expect run_command("plan.json")
      == CommandResult { exit_code: 2, stderr: "migrate: \"plan.json\": no such file or folder\n" }

    write_file("plan.json", `{"steps": [], "servers": [{"name": "s", "customers": ["a", "a"]}]}`)
    expect run_command("plan.json") == CommandResult {
      exit_code: 2,
      stderr: "migrate: plan.json: the customer a is listed twice\n",
    }

    write_file("plan.json", `{"steps": [], "servers": [{"name": "s", "customers": ["a"]}]}`)
    expect run_command("plan.json") == CommandResult { stdout: "steps: 0, servers: 1\n" }
  })
}
