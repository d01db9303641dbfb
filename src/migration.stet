// One customer's progress, and the rules for what to do next. Nothing here talks to a database.
import ./driver { Direction }
import ./history { Disagreement, Entry, agrees, find_disagreement }
import ./plan { Step }

pub data Goal { steps: List<Step>, target: Size } where target <= steps.size

// `start` is the version at which this run found the database.
pub data Position { start: Size, version: Size }

// Step number n is the one between version n - 1 and version n.
pub data Move { direction: Direction, number: Size } where number >= 1

pub fn Move.version_after(self) -> Size {
  match @direction {
    :apply => @number
    :undo => @number - 1
  }
}

pub data StepFailure { number: Size, reason: Text }

pub fn step_text(number: Size, goal: Goal) -> Text {
  "step {number} ({goal.steps[number - 1].name})"
}

pub fn failure_text(failure: StepFailure, goal: Goal) -> Text {
  "{step_text(failure.number, goal)} failed: {failure.reason}"
}

// Something that may well not happen on another try.
pub type Setback = busy | no_reply

// How many setbacks in a row it takes to give up on a database.
pub type Tries = Int where it >= 1

// An interrupt leaves a customer in one of two ways, and the report calls both `interrupted`. One
// whose work is just cut off has no outcome, and may be unread, in a rollback or in doubt. One
// that's revisited to settle a lost reply ends as `:interrupted`, which promises a known version
// and no repair. That visit needs an outcome, or it would be announced as set aside for another.
pub type Outcome =
  | at_target
  | past_target
  | rolled_back            // A step failed, and the database is back where it started.
  | blocked(number: Size)  // The rollback has reached this step, which is irreversible.
  | undo_failed(StepFailure)
  | disagrees(Disagreement)
  | unreadable(Text)
  | changed_by_others
  | gave_up(Setback)
  | held_back    // The run has halted, so the next step wasn't applied.
  | interrupted  // After an interrupt, it was revisited just to settle a lost reply.
  | skipped      // --only doesn't name this customer.

pub type Migration {
  pub readonly position: Position? = none,    // None until an official history has been read.
  pub readonly failure: StepFailure? = none,  // Once a step has failed, the only way is back.
  pub readonly unanswered: Move? = none,      // A move that may or may not have been made.
  pub readonly outcome: Outcome? = none,      // None while there's work left.
  setbacks: Int = 0,                          // How many there have been since a step last ran.
}
  // A move in doubt is the one that was due, and the work never goes on below the start.
  claim if @unanswered is some(move) { is_next(move, @position, @failure) }
  claim if @outcome is none and @position is some(known) { known.start <= known.version }

// The move starts from this position, and goes back just if a step has failed.
pub spec fn is_next(move: Move, position: Position?, failure: StepFailure?) -> Bool {
  position is some(known) and match move.direction {
    :apply => failure is none and move.number == known.version + 1
    :undo => failure is not none and move.number == known.version and known.version > known.start
  }
}

pub spec fn Migration.is_going_up(self) -> Bool { @outcome is none and @failure is none }
pub spec fn Migration.reached(self) -> Int { @position?.version else 0 }

// What's known so far allows this version.
pub spec fn Migration.may_be_at(self, version: Int) -> Bool {
  @position is none
    or @position?.version == version
    or (@unanswered is some(move) and move.version_after() == version)
}

pub fn Migration.new() -> Migration { Migration {} }
pub fn Migration.skipped() -> Migration { Migration { outcome: :skipped } }

pub fn Migration.is_skipped(self) -> Bool { @outcome is some(:skipped) }

// A rollback is unfinished or a step is in doubt, so even an interrupt has to wait for it.
pub fn Migration.has_loose_end(self) -> Bool {
  @outcome is none and (@failure is not none or @unanswered is not none)
}

// None if the database can't be read, has no official version, or may be at either of two.
pub fn Migration.final_version(self) -> Size? {
  if @unanswered is not none or @outcome is some(:disagrees(_) | :unreadable(_)) { return none }
  @position?.version
}

// It has its result, and that counts against its wave.
pub fn Migration.has_missed(self) -> Bool {
  claim result == (@outcome is not none and @outcome != :at_target and @outcome != :past_target)

  @outcome is some(outcome) and outcome is not :at_target | :past_target
}

// `visit` has the claims that tie this to what the database answered.
pub fn Migration.needs_repair(self) -> Bool {
  // Nobody is left unaware of a step that may or may not have run, or of an unfinished rollback.
  claim if @unanswered is not none { result }
  claim if @failure is not none and @outcome is none | some(:gave_up(_)) { result }

  // Nor of a rollback that can go no further, or a history that can't be trusted.
  claim if @outcome is some(:blocked(_) | :undo_failed(_)) { result }
  claim if @outcome is some(:disagrees(_) | :unreadable(_) | :changed_by_others) { result }

  // There's no false alarm, either.
  claim if @unanswered is none
      and @outcome
        is some(:at_target | :past_target | :rolled_back | :held_back | :interrupted | :skipped) {
    not result
  }

  claim if @unanswered is none and @failure is none and @outcome is none | some(:gave_up(_)) {
    not result
  }

  if @unanswered is not none { return true }
  match @outcome {
    some(:at_target | :past_target | :rolled_back | :held_back | :interrupted | :skipped) => false
    some(:blocked(_) | :undo_failed(_) | :changed_by_others) => true
    some(:disagrees(_) | :unreadable(_)) => true
    some(:gave_up(_)) | none => @failure is not none
  }
}

// Returns the step to run now. If the database can go no further, this records the outcome instead.
pub fn Migration.next_move(edit self, goal: Goal) -> Move? {
  if @outcome is not none or @unanswered is not none { return none }
  match decide(try @position, @failure is not none, goal) {
    :make(move) => move
    :end(outcome) => {
      @outcome = outcome
      none
    }
  }
}

type Decision = make(Move) | end(Outcome)

fn decide(position: Position, has_failed: Bool, goal: Goal) -> Decision {
  Position { start, version } = position
  if has_failed {
    if version <= start { return :end(:rolled_back) }
    if goal.steps[version - 1].is_irreversible { return :end(:blocked(version)) }
    return :make(Move { direction: :undo, number: version })
  }

  if version == goal.target { return :end(:at_target) }
  if version > goal.target { return :end(:past_target) }
  :make(Move { direction: :apply, number: version + 1 })
}

pub fn Migration.note_history(edit self, goal: Goal, recorded: [Entry], tries: Tries) {
  claim @unanswered is none and @failure == old @failure
  claim if agrees(recorded, goal.steps) {
    @position?.version == recorded.size
  } else {
    @outcome is some(:disagrees(_))
  }

  claim if agrees(recorded, goal.steps) {
    if (old self).may_be_at(recorded.size) {
      @outcome == old @outcome or @outcome == :gave_up(:no_reply)
    } else {
      @outcome == :changed_by_others
    }
  }

  claim if @is_going_up() {
    (old self).is_going_up() and (old self).reached() <= @reached()
  }

  if @unanswered.take() is some(move) {
    if recorded.size == move.version_after() {
      @note_done(move)
    } else {
      @note_setback(:no_reply, tries)
    }
  }

  @check_history(goal, recorded)
}

fn Migration.check_history(edit self, goal: Goal, recorded: [Entry]) {
  proved require @unanswered is none

  if find_disagreement(recorded, goal.steps) is some(disagreement) {
    @outcome = :disagrees(disagreement)
    return
  }

  is_expected = if @position is some(position) { position.version == recorded.size } else { true }
  if not is_expected { @outcome = :changed_by_others }
  @arrive(recorded.size)
}

// The database refused a move, because its history has changed since it was read.
pub fn Migration.note_other_history(edit self, goal: Goal, recorded: [Entry]) {
  proved require @unanswered is none

  @check_history(goal, recorded)
  if @outcome is none { @outcome = :changed_by_others }
}

pub fn Migration.note_unreadable(edit self, reason: Str) { @outcome = :unreadable(reason) }

pub fn Migration.hold_back(edit self) { @outcome = :held_back }
pub fn Migration.interrupt(edit self) { @outcome = :interrupted }

pub fn Migration.note_lost_reply(edit self, move: Move) {
  proved require is_next(move, @position, @failure)

  @unanswered = move
}

pub fn Migration.note_setback(edit self, setback: Setback, tries: Tries) {
  @setbacks += 1
  if @setbacks >= tries { @outcome = :gave_up(setback) }
}

pub fn Migration.note_done(edit self, move: Move) {
  proved require @unanswered is none and is_next(move, @position, @failure)

  @setbacks = 0
  @arrive(move.version_after())
}

pub fn Migration.note_failure(edit self, move: Move, reason: Str) {
  proved require @unanswered is none

  @setbacks = 0
  failure = StepFailure { number: move.number, reason }
  match move.direction {
    :apply => @failure = failure
    :undo => @outcome = :undo_failed(failure)
  }
}

fn Migration.arrive(edit self, version: Size) {
  proved require @unanswered is none
  proved require @outcome is not none or (@position?.start else 0) <= version

  @position = Position { start: @position?.start else version, version }
}
