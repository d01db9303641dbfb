// When a run halts. Nothing here knows of a database or a task.
import printf
import ./plan { Wave }

// How many customers may have a step fail before the run halts.
pub type Limit = Int where it >= 1

// Why the run halted.
pub type Halt = after_wave(wave: Wave, missed: Size) | by_brake(Limit)

pub fn Halt.sentence(self) -> Text {
  match self {
    :after_wave(wave, missed) => {
      name = printf.replace_control_chars(wave.name)
      "Halted after wave {name}: {missed} of {wave.customers.size} missed the target."
    }
    :by_brake(limit) => "Halted by --halt-after {limit}."
  }
}

pub type Brake {
  pub readonly limit: Limit?,
  pub readonly failures: Size = 0,
  pub readonly halt: Halt? = none,
}

pub fn Brake.new(limit: Limit?) -> Brake { Brake { limit } }

// Counts a customer whose step has failed. Returns the halt, if that causes one.
pub fn Brake.note_failure(edit self) -> Halt? {
  @failures += 1
  limit = try @limit
  if @failures >= limit { @halt_for(:by_brake(limit)) } else { none }
}

// Judges a wave that has ended. Returns the halt, if that causes one.
pub fn Brake.judge(edit self, wave: Wave, missed: Size) -> Halt? {
  if missed > wave.may_miss { @halt_for(:after_wave(wave, missed)) } else { none }
}

// Only the first cause counts.
fn Brake.halt_for(edit self, take cause: Halt) -> Halt? {
  if @halt is not none { return none }
  @halt = cause
  @halt
}
