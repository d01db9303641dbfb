// One customer's progress, and the rules for what to do next. Nothing here talks to a database.
import ./driver { Direction }
import ./history { Disagreement, Entry, find_disagreement }
import ./plan { Step }

pub data Goal { steps: List<Step>, target: Size } where target <= steps.size

// `start` is the version at which this run found the database.
pub data Position { start: Size, version: Size }

// Step number n is the one between version n - 1 and version n.
pub data Move { direction: Direction, number: Size } where number >= 1

pub fn Move.version_after(self) -> Size {
  match @direction {
    :apply => @number
    :undo => @number - 1
  }
}

pub type Outcome =
  | at_target
  | past_target
  | disagrees(Disagreement)
  | unreadable(Text)
  | changed_by_others

pub type Migration {
  pub readonly position: Position? = none,  // None until an official history has been read.
  pub readonly outcome: Outcome? = none,    // None while there's work left.
}

pub fn Migration.new() -> Migration { Migration {} }

pub fn Migration.next_move(self) -> Move? {
  if @outcome is not none { return none }
  position = try @position
  Move { direction: :apply, number: position.version + 1 }
}

pub fn Migration.note_history(edit self, goal: Goal, recorded: [Entry]) {
  if find_disagreement(recorded, goal.steps) is some(disagreement) {
    @outcome = :disagrees(disagreement)
    return
  }

  is_expected = if @position is some(position) { position.version == recorded.size } else { true }
  @arrive(goal, recorded.size)
  if not is_expected { @outcome = :changed_by_others }
}

// The database refused a move, because its history has changed since it was read.
pub fn Migration.note_other_history(edit self, goal: Goal, recorded: [Entry]) {
  @note_history(goal, recorded)
  if @outcome is none { @outcome = :changed_by_others }
}

pub fn Migration.note_unreadable(edit self, reason: Str) { @outcome = :unreadable(reason) }

pub fn Migration.note_done(edit self, goal: Goal, move: Move) {
  @arrive(goal, move.version_after())
}

fn Migration.arrive(edit self, goal: Goal, version: Size) {
  @position = Position { start: @position?.start else version, version }
  if version == goal.target { @outcome = :at_target }
  if version > goal.target { @outcome = :past_target }
}
