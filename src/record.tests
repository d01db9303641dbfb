import file_details
import system { FakeDisk }

with Fs, Disk, FileInfo, FileControl = FakeDisk.new(),
  Record = Contents(Map()),
  SaveTurns = save_turns()

const stranded = Repair { failed_step: 5, failure: "step 5 (s5) failed: bad\nSQL", restore: 1 }

// Returns how many warnings it gave.
fn try_to_keep(customer: Str, repair: Repair?) -> Int {
  var warnings = 0
  keep("db", customer, repair, _ => warnings += 1)
  warnings
}

test "a folder without a record has no repairs, and gets no record until one opens" {
  expect try_to_keep("ann", none) == 0
  expect load("db", []).is_empty() and not io.exists("db/open-repairs")
}

test "repairs that are kept at once all read back, and closing one leaves the rest" {
  names: List<Text> =
    ["ann", "open-repairs", ".hidden", "a.json", "two words"] + List.filled_by(40, i => "c{i}")
  expect tasks.map(names, name => try_to_keep(name, stranded)).sum() == 0
  expect try_to_keep("ann", none) == 0
  expect load("db", []) == Map.of(names[1..], name => (name, stranded))
}

test "a damaged file isn't taken for a closed repair" {
  Fs.files["db/open-repairs/ann.json"] = copy each(
    "",
    "\{}",
    `{"failed_step": 5, "failure": "x", "rest`,
    `{"failed_step": 1, "failure": "x", "restore": 1}`,
  ).bytes
  expect load("db", []) fails Damaged { .. }
}

test "a link that leads nowhere isn't taken for an empty record" {
  io.make_folders("db")
  file_details.make_symlink("gone", "db/open-repairs")
  expect load("db", []) fails io.Error { reason: :missing, .. }
}

test "a save that fails is reported once, and tried again" {
  Fs.free_bytes = 0
  expect try_to_keep("ann", stranded) == 1
  expect try_to_keep("ann", stranded) == 0 and load("db", []).is_empty()
  Fs.free_bytes = 100_000
  expect try_to_keep("ann", stranded) == 0 and load("db", []).get("ann") == stranded
}

test "a repair that closes is removed, even if its save seemed to fail" {
  Fs.failing_changes = [each(0..10)]
  _ = try_to_keep("ann", stranded)
  Fs.failing_changes = []
  _ = try_to_keep("ann", none)
  expect load("db", []).is_empty()
}

test "a power cut during a save leaves a record that can be read" {
  io.make_folders("db")
  Disk.power_loss_after = each(0..10)
  warnings = try_to_keep("ann", stranded)
  Disk.restart(each(0..10))
  expect load("db", []) == Map.of_pairs([("ann", stranded)])
    or (warnings == 1 and load("db", []).is_empty())
}

test "a repair is found under the plan's spelling of a name that's listed another way" {
  name = "\u{10FEEF}\u{10FEBF}\u{10FEBD}"
  expect try_to_keep(name, stranded) == 0
  expect io.list_names("db/open-repairs") == ["\u{FFFD}.json"]
  expect load("db", [name]).get(name) == stranded
}
