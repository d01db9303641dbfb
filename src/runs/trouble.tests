// Troubles for the tests in this folder, and runs that have them. Their JSON is written here, and
// not by the program's own types, so that a change to the format is noticed.
import json
import server/scenarios { HostProcess, start_command, wait, write_file }
import ./machine { report_of }

pub type Request = read | apply | undo
pub type Effect = busy | lost_request | lost_reply | error(Text) | slow(Duration)
pub data Trouble { on: Request, effect: Effect, step: Text? = none, times: Size? = none }

pub fn on_read(effect: Effect, times: Size? = none) -> Trouble {
  Trouble { on: :read, effect, times }
}

pub fn on_apply(effect: Effect, step: Text? = none, times: Size? = none) -> Trouble {
  Trouble { on: :apply, effect, step, times }
}

pub fn on_undo(effect: Effect, step: Text? = none, times: Size? = none) -> Trouble {
  Trouble { on: :undo, effect, step, times }
}

// Long enough for a test to act while the request is under way, and within the reply timeout.
pub const long_delay = Effect.slow(20s)

// The last of Ann's and Bo's steps fails, or the last of the demo's.
pub const bad_sql = on_apply(:error("bad SQL"), "s3")
pub const duplicate_key = on_apply(:error("duplicate key"), "unique_number")

fn Trouble.json(self) -> Text {
  effect: Text = match @effect {
    :busy => `"busy"`
    :lost_request => `"lost_request"`
    :lost_reply => `"lost_reply"`
    :error(reason) => object([("error", json.quote(reason))])
    :slow(delay) => object([("slow", "{delay.ms()}")])
  }

  var members: List<(Text, Text)> = [("on", json.quote(@on.name)), ("effect", effect)]
  if @step is some(step) { members.push(("step", json.quote(step))) }
  if @times is some(times) { members.push(("times", "{times}")) }
  object(members)
}

fn object(members: [(Text, Text)]) -> Text {
  "\{" + members.map(((name, value)) => "{json.quote(name)}: {value}").join(", ") + "}"
}

pub fn write_troubles(file: Str, by_customer: [(Text, List<Trouble>)]) {
  lists = by_customer.map(((name, list)) => (name, "[{list.map(one => one.json()).join(", ")}]"))
  write_file(file, object(lists))
}

// Starts a run with these troubles, which stay in t.json, and returns once it has run that long.
pub fn start_run(
  troubles: [(Text, List<Trouble>)],
  options: Str = "",
  running_for: Duration = 10s,
) -> HostProcess {
  write_troubles("t.json", troubles)
  process = start_command("plan.json db --troubles t.json {options}")
  wait(running_for)
  process
}

// Starts a run of one job, and returns while Ann's second step is under way.
pub fn start_slow_run() -> HostProcess {
  start_run([("ann", [on_apply(long_delay, "s2")])], "--jobs 1")
}

// Leaves Bo at version 2, with the repair below open.
pub fn strand_bo() {
  write_troubles("t.json", [("bo", [bad_sql, on_undo(:error("in use"), "s2")])])
  expect report_of("plan.json db --troubles t.json", 3).contains("rollback failed")
}

pub const earlier_repair_of_bo = """
  Hand repairs
    bo on east
      an earlier run didn't finish its rollback
      step 3 (s3) failed: bad SQL
      to do: fix the failure and run again, or restore version 1 by hand
  """
