fn with_steps(steps: Str) -> Plan { parse(`{"servers": [], "steps": [` + steps + "]}") }
fn with_servers(servers: Str) -> Plan { parse(`{"steps": [], "servers": [` + servers + "]}") }

test "a step has a way down, or is marked irreversible" {
  expect with_steps(`{"name": "a", "up": "add", "down": "drop"}`).steps
    == [Step { name: "a", up: "add", down: "drop" }]
  expect with_steps(`{"name": "a", "up": "drop", "irreversible": true}`).steps
    == [Step { name: "a", up: "drop", is_irreversible: true }]

  expect with_steps(`{"name": "a", "up": "x"}`) fails json.Error { .. }
  expect with_steps(
    `{"name": "a", "up": "x", "down": "y", "irreversible": true}`
  ) fails json.Error { .. }
}

test "the first step with a blank down is named, even if it's marked irreversible" {
  blank = each(`""`, `" "`, `"\t\r\n"`, `"\u00a0\u3000"`) + each("", `, "irreversible": true`)
  steps = [
    `{"name": "a", "up": "x", "down": " -- nothing to undo"}`,
    `{"name": "b", "up": "x", "down": BLANK}`,
    `{"name": "c", "up": "x", "down": ""}`,
  ]

  expect with_steps(steps.join(", ").replace("BLANK", blank)) fails BlankDown { step: "b" }
}

test "a misspelled mark isn't ignored" {
  expect with_steps(
    `{"name": "a", "up": "x", "down": "y", "irreversable": true}`
  ) fails json.Error { .. }
}

test "a server has one slot unless it's given more" {
  expect with_servers(`{"name": "s", "customers": ["ann"]}`).servers
    == [Server { name: "s", slots: 1, customers: ["ann"] }]
  expect with_servers(`{"name": "s", "slots": 0, "customers": []}`) fails json.Error { .. }
}

test "no name is listed twice" {
  step = `{"name": "a", "up": "x", "down": "y"}`
  expect with_steps("{step}, {step}") fails RepeatedName { kind: :step, name: "a" }

  server = `{"name": "s", "customers": ["ann"]}`
  expect with_servers("{server}, {server}") fails RepeatedName { kind: :server, name: "s" }
  expect with_servers(server + `, {"name": "t", "customers": ["bo", "ann"]}`) fails RepeatedName {
    kind: :customer,
    name: "ann",
  }
}
