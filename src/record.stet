// The record of open repairs. Each is a file of its own, open-repairs/CUSTOMER.json, so saving one
// never touches another. Every database's name ends in .json, so none can clash with that folder.
import io
import json
import printf
import semaphore { Semaphore, with_permit }
import system
import tasks
import ./plan { Name }
import ./repair { Repair }

pub data Damaged { file: Path, error: json.Error }

Damaged is Shown {
  fn text(self) -> LogLine { "{@file} is damaged: {@error}" }
}

fn folder_in(databases: Path) -> Path { "{databases}/open-repairs" }
fn file_of(databases: Path, customer: Str) -> Path { "{folder_in(databases)}/{customer}.json" }

// Returns the open repairs, by customer. What's left of an unfinished save never ends in .json.
pub fn load(databases: Path, customers: [Name]) -> Map<Text, Repair> {
  var repairs = Map<Text, Repair>()
  if not io.exists(folder_in(databases)) { return repairs }
  for name in io.list_names(folder_in(databases)) {
    customer = name.strip_suffix(".json") else continue
    file = file_of(databases, customer)
    repairs[customer] = json.decode_saved<Repair>(io.read(file)) catch json.Error(error) {
      fail Damaged { file, error }
    }
  }

  // A listing may not give a name back as the plan spells it. U+FFFD in a file's name can also be
  // written as the escapes for its three bytes, but is always listed as U+FFFD. Without this, a
  // customer whose name has those escapes would lose its repair.
  for customer in customers {
    listed = system.decode_file_name(system.encode_file_name(customer) else continue)
    if repairs.get(listed) is some(repair) { repairs[customer] = repair }
  }

  repairs
}

// Makes the record hold this repair for the customer, or none. If that fails, the next call tries
// again, but only the first failure in a row is passed to `warn`.
pub fn keep(databases: Path, customer: Str, repair: Repair?, warn: fn(Str)) {
  if Record.holds(customer, repair) { return }

  // A second interrupt mustn't stop the save.
  as_cleanup(() => save(databases, customer, repair)) catch e {
    if Record.note_failure(customer) {
      warn(printf.replace_control_chars("{customer}: the repair record couldn't be saved: {e}"))
    }

    return
  }

  Record.note_saved(customer, repair)
}

fn save(databases: Path, customer: Str, repair: Repair?) {
  file = file_of(databases, customer)
  with_permit(SaveTurns, () => {
    open = repair else return io.remove(file)
    io.make_folders(folder_in(databases))
    io.save(file, json.pretty(json.encode(open)) + "\n")
  }) catch tasks.CancelReason(_) {
    fail io.error(file, :canceled)
  }
}

// Each save holds a few files open, and with many jobs they'd run out. These turns are apart from
// the stand-in's, where a wait counts against a request's timeout.
const max_saves_at_once = 16

pub shared port SaveTurns = Semaphore

pub fn save_turns() -> Semaphore { Semaphore(max_saves_at_once) }

// What's on the disk, so that a customer whose repair hasn't changed costs no save.
pub shared port Record = Contents { holds, note_saved, note_failure }

// A save that fails may still have changed the file, so its customer is `in_doubt`.
pub type Contents { repairs: Map<Text, Repair>, in_doubt: Set<Text> = Set() }

pub fn Contents.new(take repairs: Map<Text, Repair>) -> Contents { Contents { repairs } }

fn Contents.holds(self, customer: Str, repair: Repair?) -> Bool {
  not @in_doubt.has(customer) and @repairs.get(customer) == repair
}

fn Contents.note_saved(edit self, customer: Str, repair: Repair?) {
  @in_doubt.swap_remove(customer)
  if repair is some(open) { @repairs[customer] = open } else { @repairs.swap_remove(customer) }
}

// Returns false if that customer's last save failed too.
fn Contents.note_failure(edit self, customer: Str) -> Bool { @in_doubt.add(customer) }
