// What the tests in this folder share. They run the real main on a simulated machine, where the
// plan is plan.json and the databases are in db/.
import json
import server/scenarios { CommandResult, read_file, run_command, write_file }
import ../history { Entry }
import ../main
import ../plan { Plan, Server, Wave }
import ../samples { history_at, invoice_steps, sample_steps }

// Runs the scene on a machine that has this plan, and a database at each of these versions.
pub fn with_plan(official: Plan, versions: [(Text, Size)], scene: fn()) {
  scenarios.run(main.main, autostart: false, () => {
    write_file("plan.json", json.encode(official))
    for (name, version) in versions {
      write_file("db/{name}.json", database(official.steps[..version].map(step => Entry.of(step))))
    }

    scene()
  })
}

// There are three sample steps, of which the first is irreversible. Ann is at 0, and Bo at 1.
pub fn with_ann_and_bo(scene: fn()) {
  servers = [Server { name: "east", slots: 2, customers: ["ann", "bo"] }]
  official = Plan { steps: sample_steps(3, irreversible: [1]), servers }
  with_plan(official, [("ann", 0), ("bo", 1)], scene)
}

// The steps are the demo's.
pub fn with_invoices(servers: [Server], versions: [(Text, Size)], scene: fn()) {
  with_plan(Plan { steps: invoice_steps, servers }, versions, scene)
}

pub const demo_servers: List<Server> = [
  Server { name: "east", slots: 2, customers: ["acme", "birch", "cobalt", "delta"] },
  Server { name: "west", customers: ["ember", "fjord", "grove"] },
]

pub const demo_versions: List<(Text, Size)> = [
  ("acme", 0),
  ("birch", 2),
  ("cobalt", 3),
  ("delta", 5),
  ("ember", 1),
  ("fjord", 3),
  ("grove", 4),
]

pub const canaries = Wave { name: "canaries", customers: ["fjord", "cobalt"] }
pub const west = Server { name: "west", customers: ["ember"] }

// Writes a plan with the demo's steps.
pub fn write_plan(file: Str, servers: [Server], waves: [Wave] = []) {
  write_file(file, json.encode(Plan { steps: invoice_steps, servers, waves }))
}

// What a database's file holds.
pub fn database(recorded: [Entry]) -> Text { `{"history":` + json.encode(recorded) + "}" }

pub fn invoices_at(version: Size) -> Text {
  database(invoice_steps[..version].map(step => Entry.of(step)))
}

pub const hotfixed = database([
  Entry.of(invoice_steps[0]),
  Entry { name: "hotfix", sql: "UPDATE invoices SET total = 0" },
])

// The version in a customer's file, which has to hold a history of sample steps.
pub fn version_of(customer: Str) -> Int {
  contents = read_file("db/{customer}.json") else panic("the file is gone")
  recorded = json.parse(contents).at("history").decode<List<Entry>>()
  expect recorded == history_at(recorded.size)
  recorded.size
}

// Runs the command, which has to end with that exit code.
pub fn report_of(arguments: Str, exit_code: Int) -> Text {
  result = run_command(arguments)
  expect result.exit_code == exit_code
  result.stdout
}

// The customer's row of the report, from FROM on.
pub fn row_of(customer: Str, report: Str) -> Text {
  row = report.lines().first_where(line => line.starts_with("{customer} ")) else panic("no row")
  row.words().list()[2..].join(" ")
}

// Runs a command that has to be refused and leave Ann at version 0, and returns its message.
pub fn refusal(arguments: Str) -> Text {
  result = run_command(arguments)
  expect result.exit_code == 2 and result.stdout == "" and version_of("ann") == 0
  result.stderr
}

pub const second_run_refused = CommandResult {
  exit_code: 2,
  stderr: "migrate: another run is using these databases\n",
}
