import ./fake_driver { FakeDatabase, FakeDriver, database_at }
import ./history { Entry }
import ./migration { Move, Position, StepFailure }
import ./samples { history_at, sample_steps, save_nothing }

fn only(take database: FakeDatabase) -> FakeDriver {
  FakeDriver { databases: Map.of_pairs([("ann", database)]) }
}

// Halts the run once it has sent so many changes, or at that time.
shared type FakeBrake {
  halt_after_changes: Int? = none,
  halt_at: MonotonicTime? = none,
  told_after: List<Int> = [],  // How many changes had been sent at each failure.
}

FakeBrake is SharedBrake {
  fn note_failure(edit self) { @told_after.push(Driver.change.calls.size) }

  fn is_halted(self) -> Bool {
    (@halt_after_changes is some(changes) and Driver.change.calls.size >= changes)
      or (@halt_at is some(time) and Clock.monotonic() >= time)
  }
}

with SharedBrake = FakeBrake {}

const patience = Patience { lock_timeout: 2s, reply_timeout: 30s, tries: 3 }

fn visit_ann(
  edit migration: Migration,
  goal: Goal,
  save_repair: fn(Str, Migration) = save_nothing,
) {
  visit(edit migration, Assignment { customer: "ann", goal, patience }, save_repair)
}

fn first_visit(target: Size, irreversible: [Int] = []) -> Migration {
  var migration = Migration()
  visit_ann(edit migration, Goal { steps: sample_steps(5, irreversible), target })
  migration
}

fn revisit(edit migration: Migration, target: Size) {
  expect migration.outcome is none
  visit_ann(edit migration, Goal { steps: sample_steps(5), target })
}

test "the missing steps are applied in order, up to the target" with Driver = only(database_at(1)) {
  migration = first_visit(4)
  expect Driver.requests == ["read", "apply s2", "apply s3", "apply s4"]
  expect migration.outcome == :at_target
  expect migration.position == Position { start: 1, version: 4 }
}

test "a database at or past the target is only read" with Driver = only(database_at(3)) {
  expect first_visit(3).outcome == :at_target
  expect first_visit(2).outcome == :past_target
  expect Driver.requests == ["read", "read"]
}

test "a database whose history disagrees is only read"
    with Driver = only(FakeDatabase { history: [Entry { name: "hotfix", sql: "up 1" }] }) {
  expect first_visit(4).outcome is some(:disagrees(_))
  expect Driver.requests == ["read"]
}

test "a database that can't be read is left alone" with Driver = FakeDriver { databases: Map() } {
  expect first_visit(4).outcome == :unreadable("no such database")
  expect Driver.requests == ["read"]
}

test "work stops if someone else changes the history" with Driver = only(database_at(1)) {
  version: Size = each(0, 1, 3, 4)
  Driver.change.answer_next(:other_history(history_at(version)))
  migration = first_visit(4)
  expect migration.outcome == :changed_by_others
  expect migration.position == Position { start: 1, version }
  expect Driver.change.calls.size == 1
}

test "nothing follows a change that's refused with a history that disagrees"
    with Driver = only(database_at(1)) {
  // The refusal comes on the way up, or in a rollback.
  earlier: List<Driver.change> = each([], [:done], [:done, :done, :failed("bad SQL")])
  for reply in earlier { Driver.change.answer_next(reply) }
  Driver.change.answer_next(:other_history([Entry { name: "s1", sql: "patched" }]))

  migration = first_visit(4)
  expect migration.outcome is some(:disagrees(_)) and migration.final_version() is none
  expect Driver.change.calls.size == earlier.size + 1 and Driver.read_history.calls.size == 1
}

test "a failed database is walked back to where it started"
    with Driver = only(database_at(1, ["apply s4"])) {
  // An irreversible step is no obstacle if it came before this run, or is the one that failed.
  migration = first_visit(5, irreversible: [1, 4])
  expect Driver.requests == ["read", "apply s2", "apply s3", "apply s4", "undo s3", "undo s2"]
  expect migration.outcome == :rolled_back
  expect migration.failure == StepFailure { number: 4, reason: "bad SQL" }
  expect migration.position == Position { start: 1, version: 1 }
}

test "nothing is undone if the first missing step fails"
    with Driver = only(database_at(2, ["apply s3"])) {
  expect first_visit(5).outcome == :rolled_back
  expect Driver.requests == ["read", "apply s3"]
}

test "a rollback stops at an irreversible step" with Driver = only(database_at(0, ["apply s4"])) {
  migration = first_visit(5, irreversible: [2])
  expect Driver.requests.last_items(2) == ["apply s4", "undo s3"]
  expect migration.outcome == :blocked(2)
  expect migration.position == Position { start: 0, version: 2 }
}

test "a rollback stops at an undo that fails"
    with Driver = only(database_at(0, ["apply s4", "undo s2"])) {
  migration = first_visit(5)
  expect Driver.requests.last_items(3) == ["apply s4", "undo s3", "undo s2"]
  expect migration.outcome == :undo_failed(StepFailure { number: 2, reason: "bad SQL" })
  expect migration.position == Position { start: 0, version: 2 }
}

test "a busy database is left, and its history is read again at the next visit"
    with Driver = only(database_at(0, busy: ["apply s2"])) {
  var migration = first_visit(2)
  revisit(edit migration, 2)
  expect Driver.requests == ["read", "apply s1", "apply s2", "read", "apply s2"]
  expect migration.outcome == :at_target
  expect Driver.change.calls.all(call => call.args.timing.lock_timeout == 2s)
}

test "a rollback is resumed, back to where the first visit began"
    with Driver = only(database_at(1, ["apply s4"], busy: ["apply s3", "undo s2"])) {
  var migration = first_visit(5)
  revisit(edit migration, 5)
  revisit(edit migration, 5)
  expect Driver.requests.last_items(5) == ["apply s4", "undo s3", "undo s2", "read", "undo s2"]
  expect migration.outcome == :rolled_back
  expect migration.position == Position { start: 1, version: 1 }
}

test "a database that stays busy is given up on, and keeps the steps that it got"
    with Driver = only(database_at(0, busy: List.filled(9, "apply s2"))) {
  var migration = first_visit(2)
  revisit(edit migration, 2)
  revisit(edit migration, 2)
  expect migration.outcome == :gave_up(:busy)
  expect migration.position == Position { start: 0, version: 1 }
}

test "the count of tries starts again when a step runs"
    with Driver = only(database_at(0, ["apply s2"], busy: [
      "read", "apply s1", "apply s2", "apply s2", "undo s1",
    ])) {
  var migration = first_visit(2)
  for _ in 0..5 { revisit(edit migration, 2) }
  expect migration.outcome == :rolled_back
}

test "a history that changes between visits stops the work"
    with Driver = only(database_at(0, busy: ["apply s2"])) {
  var migration = first_visit(4)
  Driver.read_history.answer_next(:history(history_at(3)))
  revisit(edit migration, 4)
  expect migration.outcome == :changed_by_others
  expect Driver.change.calls.size == 2
}

test "a step whose reply was lost isn't run again" with Driver = only(database_at(0)) {
  migration = simulate(replay: "lost_reply(Driver.change, 1)", () => first_visit(2))
  expect Driver.requests == ["read", "apply s1", "read", "apply s2"]
  expect migration.outcome == :at_target
}

test "a step that never arrived is tried again" with Driver = only(database_at(0)) {
  migration = simulate(replay: "lost_request(Driver.change, 1)", () => first_visit(2))
  expect Driver.requests == ["read", "read", "apply s1", "apply s2"]
  expect migration.outcome == :at_target
}

test "an undo whose reply was lost isn't run again"
    with Driver = only(database_at(0, ["apply s3"])) {
  migration = simulate(replay: "lost_reply(Driver.change, 4)", () => first_visit(3))
  expect Driver.requests.last_items(4) == ["apply s3", "undo s2", "read", "undo s1"]
  expect migration.outcome == :rolled_back
}

test "after a broken call, the history isn't read until the step's deadline"
    with Driver = only(database_at(0)) {
  Driver.change.answer_next(each(:lost, :malformed))
  expect first_visit(1).outcome == :at_target

  read_at = Driver.read_history.calls[1].args.timing.deadline - patience.reply_timeout
  expect read_at >= Driver.change.calls[0].args.timing.deadline
}

test "a step that never gets through is given up on" with Driver = only(database_at(0)) {
  for _ in 0..3 { Driver.change.answer_next(:lost) }
  migration = first_visit(1)
  expect migration.outcome == :gave_up(:no_reply)
  expect migration.unanswered is none and migration.position?.version == 0
}

test "a step stays in doubt while the history can't be read" with Driver = only(database_at(0)) {
  Driver.change.answer_next(:lost)
  Driver.read_history.answer_next(:history([]))
  for _ in 0..3 { Driver.read_history.answer_next(:busy) }

  var migration = first_visit(1)
  revisit(edit migration, 1)
  revisit(edit migration, 1)
  expect migration.outcome == :gave_up(:busy)
  expect migration.unanswered == Move { direction: :apply, number: 1 }
  expect Driver.change.calls.size == 1
}

test "a step stays in doubt if the wait for its deadline is cut short"
    with Driver = only(database_at(0)) {
  Driver.change.answer_next(:lost)
  var migration = Migration()
  tasks.cancel_when(
    () => visit_ann(edit migration, Goal { steps: sample_steps(1), target: 1 }),
    () => { _ = tasks.sleep(10s) },
  )
  expect Driver.requests == ["read"]
  expect migration.final_version() is none and migration.needs_repair()
}

const three_steps = Goal { steps: sample_steps(3), target: 3 }

// Visits until there's an outcome, in a run that halts once it has sent that many changes.
fn halted_after(changes: Int) -> Migration {
  SharedBrake.halt_after_changes = changes
  var migration = Migration()
  while migration.outcome is none { visit_ann(edit migration, three_steps) }
  migration
}

test "a halt holds a database back, with the steps that it got" with Driver = only(database_at(0)) {
  version: Size = each(0, 1, 2)
  migration = halted_after(version)
  expect Driver.requests.size == version + 1
    and Driver.databases["ann"].history == history_at(version)
  expect migration.outcome == :held_back and not migration.needs_repair()
  expect migration.position == Position { start: 0, version }
}

test "a database that needs no more steps isn't held back" with Driver = only(database_at(2)) {
  expect halted_after(1).outcome == :at_target
  expect halted_after(0).outcome == :at_target
}

test "a halt that comes while progress is being saved stops that step"
    with Driver = only(database_at(0)) {
  var migration = Migration()
  SharedBrake.halt_at = Clock.monotonic() + 1m
  visit_ann(edit migration, three_steps, save_repair: (_, _) => { _ = tasks.sleep(2m) })
  expect Driver.requests == ["read"] and migration.outcome == :held_back
}

test "a rollback goes on after a halt, even if it's set aside"
    with Driver = only(database_at(0, ["apply s3"], busy: ["undo s1"])) {
  expect halted_after(3).outcome == :rolled_back
  expect Driver.requests.last_items(5) == ["apply s3", "undo s2", "undo s1", "read", "undo s1"]
}

test "a lost reply is settled after a halt" with Driver = only(database_at(0)) {
  (fault, version) = each(("lost_request", 0), ("lost_reply", 1))
  migration = simulate(replay: "{fault}(Driver.change, 1)", () => halted_after(1))
  expect migration.outcome == :held_back and migration.final_version() == version
  expect Driver.change.calls.size == 1
}

test "a failed step is told of once, before its rollback, and a failed undo isn't"
    with Driver = only(database_at(0, ["apply s3", "undo s1"])) {
  var migration = Migration()
  visit_ann(edit migration, three_steps)
  expect migration.outcome is some(:undo_failed(_)) and SharedBrake.told_after == [3]
}
