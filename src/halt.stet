// When a run halts. Nothing here knows of a database or a task.
import printf
import ./plan { Wave }

// How many customers may have a step fail before the run halts.
pub type Limit = Int where it >= 1

// Why the run halted. `missed` includes those that were skipped.
pub type Halt = after_wave(wave: Wave, missed: Size, skipped: Size) | by_brake(Limit)

pub fn Halt.sentence(self) -> Text {
  match self {
    :after_wave(wave, missed, skipped) => {
      name = printf.replace_control_chars(wave.name)
      note = if skipped > 0 { ", counting {skipped} that --only skipped" } else { "" }
      "Halted after wave {name}: {missed} of {wave.customers.size} missed the target{note}."
    }
    :by_brake(limit) => "Halted by --halt-after {limit}."
  }
}

pub type Brake {
  pub readonly limit: Limit?,
  pub readonly failures: Size = 0,
  pub readonly halt: Halt? = none,
}
  // The run has halted by the time that the limit is reached, and a halt's cause is true.
  claim if @limit is some(limit) and @failures >= limit { @halt is not none }
  claim if @halt is some(:by_brake(limit)) { @limit == limit and @failures >= limit }
  claim if @halt is some(:after_wave(wave, missed, _)) { missed > wave.may_miss }

  // A halt is never lifted, and keeps its first cause.
  claim every method {
    @limit == old @limit and (old @halt is none or @halt == old @halt)
  }

pub fn Brake.new(limit: Limit?) -> Brake { Brake { limit } }

// Counts a customer whose step has failed. Returns the halt, if that causes one.
pub fn Brake.note_failure(edit self) -> Halt? {
  claim @failures == old @failures + 1
  claim result == if old @halt is none { @halt } else { none }
  claim result is none | some(:by_brake(_))

  @failures += 1
  limit = try @limit
  if @halt is not none or @failures < limit { return none }
  @halt = :by_brake(limit)
  @halt
}

// Judges a wave that has ended. Returns the halt, if that causes one.
pub fn Brake.judge(edit self, wave: Wave, missed: Size, skipped: Size) -> Halt? {
  claim @failures == old @failures
  claim result == if old @halt is none { @halt } else { none }
  claim if old @halt is none {
    if missed > wave.may_miss { @halt == :after_wave(wave, missed, skipped) } else { @halt is none }
  }

  if @halt is not none or missed <= wave.may_miss { return none }
  @halt = :after_wave(wave, missed, skipped)
  @halt
}
