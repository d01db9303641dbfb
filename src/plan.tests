fn with_steps(steps: Str) -> Plan { parse(`{"servers": [], "steps": [` + steps + "]}") }
fn with_servers(servers: Str) -> Plan { parse(`{"steps": [], "servers": [` + servers + "]}") }

test "a step has a way down, or is marked irreversible" {
  expect with_steps(`{"name": "a", "up": "add", "down": "drop"}`).steps
    == [Step { name: "a", up: "add", down: "drop" }]
  expect with_steps(`{"name": "a", "up": "drop", "irreversible": true}`).steps
    == [Step { name: "a", up: "drop", is_irreversible: true }]

  expect with_steps(`{"name": "a", "up": "x"}`) fails json.Error { .. }
  expect with_steps(
    `{"name": "a", "up": "x", "down": "y", "irreversible": true}`
  ) fails json.Error { .. }
}

test "the first step with a blank down is named, even if it's marked irreversible" {
  blank = each(`""`, `" "`, `"\t\r\n"`, `"\u00a0\u3000"`) + each("", `, "irreversible": true`)
  steps = [
    `{"name": "a", "up": "x", "down": " -- nothing to undo"}`,
    `{"name": "b", "up": "x", "down": BLANK}`,
    `{"name": "c", "up": "x", "down": ""}`,
  ]

  expect with_steps(steps.join(", ").replace("BLANK", blank)) fails BlankDown { step: "b" }
}

test "a misspelled mark isn't ignored" {
  expect with_steps(
    `{"name": "a", "up": "x", "down": "y", "irreversable": true}`
  ) fails json.Error { .. }
}

test "a server has one slot unless it's given more" {
  expect with_servers(`{"name": "s", "customers": ["ann"]}`).servers
    == [Server { name: "s", slots: 1, customers: ["ann"] }]
  expect with_servers(`{"name": "s", "slots": 0, "customers": []}`) fails json.Error { .. }
}

test "no name is listed twice" {
  step = `{"name": "a", "up": "x", "down": "y"}`
  expect with_steps("{step}, {step}") fails RepeatedName { kind: :step, name: "a" }

  server = `{"name": "s", "customers": ["ann"]}`
  expect with_servers("{server}, {server}") fails RepeatedName { kind: :server, name: "s" }
  expect with_servers(server + `, {"name": "t", "customers": ["bo", "ann"]}`) fails RepeatedName {
    kind: :customer,
    name: "ann",
  }
}

fn with_waves(waves: Str) -> Plan {
  servers = `[{"name": "s", "customers": ["ann", "bo"]}, {"name": "t", "customers": ["cy"]}]`
  parse(`{"steps": [], "servers": ` + servers + `, "waves": [` + waves + "]}")
}

const canaries = `{"name": "canaries", "customers": ["ann"]}`

test "waves are optional, and nobody may miss unless the wave says so" {
  expect with_servers("").waves.is_empty() and with_waves("").waves.is_empty()
  expect with_waves(canaries + `, {"name": "b", "customers": ["cy", "bo"], "may_miss": 1}`).waves
    == [
      Wave { name: "canaries", customers: ["ann"], may_miss: 0 },
      Wave { name: "b", customers: ["cy", "bo"], may_miss: 1 },
    ]
}

table BadWave   | fields: Str                                        | message: Str {
  blank_name    | `"name": " ", "customers": ["bo"]`                 | `"waves[1].name": can't be blank`
  repeated_name | `"name": "canaries", "customers": ["bo"]`          | "the wave canaries is listed twice"
  empty         | `"name": "b", "customers": []`                     | `"waves[1]": a wave needs at least one customer`
  negative      | `"name": "b", "customers": ["bo"], "may_miss": -1` | `"waves[1].may_miss": can't be negative`
  all_may_miss  | `"name": "b", "customers": ["bo"], "may_miss": 1`  | `"waves[1]": may_miss has to be less`
  stranger      | `"name": "b", "customers": ["bo", "di"]`           | "the customer di of the wave b is on no server"
  twice_in_one  | `"name": "b", "customers": ["bo", "bo"]`           | "the customer bo is listed twice in the waves"
  in_two        | `"name": "b", "customers": ["ann"]`                | "the customer ann is listed twice in the waves"
  misspelled    | `"name": "b", "customers": ["bo"], "may_mis": 0`   | "may_mis"
}

test "a bad wave is refused, and the message names or locates it" {
  case = each(BadWave.all)
  _ = with_waves("{canaries}, \{{case.fields}}") catch e {
    expect "{e}".contains(case.message)
    return
  }

  panic("the plan was accepted")
}
