// When a run halts. Nothing here knows of a database or a task.

// How many customers may have a step fail before the run halts.
pub type Limit = Int where it >= 1

// Why the run halted.
pub type Halt = by_brake(Limit)

pub fn Halt.sentence(self) -> Text {
  match self {
    :by_brake(limit) => "Halted by --halt-after {limit}."
  }
}

pub type Brake {
  pub readonly limit: Limit?,
  pub readonly failures: Size = 0,
  pub readonly halt: Halt? = none,
}

pub fn Brake.new(limit: Limit?) -> Brake { Brake { limit } }

// Counts a customer whose step has failed. Returns the halt, if that causes one.
pub fn Brake.note_failure(edit self) -> Halt? {
  @failures += 1
  limit = try @limit
  if @halt is not none or @failures < limit { return none }
  @halt = :by_brake(limit)
  @halt
}
