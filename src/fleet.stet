// Advances several customers at once, a wave at a time, until each has an outcome or an interrupt
// ends the run early.
import tasks
import unix { SignalKind }
import ./board { Board, BoardState, Customer, Results }
import ./driver { Driver }
import ./halt { Halt, Limit }
import ./interrupts
import ./migration { Goal, Migration }
import ./rollout { Rollout }
import ./visit { Assignment, Patience, SharedBrake, visit }

pub type Jobs = Int where it >= 1

// `jobs` is how many databases may be worked on at once, across all the servers.
pub data Pace { jobs: Jobs, revisit_after: Duration, patience: Patience, halt_after: Limit? = none }

// Is told what happens while the run goes on. `interrupted` is for the first interrupt.
pub port Announcer {
  visit_ended(customer: Customer)
  halted(cause: Halt)
  interrupted()
}

// Returns the customers in the order that the servers list them. After an interrupt, some may have
// no outcome. `wait_for_interrupt` returns none if it's canceled. `save_repair` is given a
// customer's name and progress before each change and after each visit.
pub fn migrate(
  rollout: Rollout,
  pace: Pace,
  wait_for_interrupt: concurrent fn() -> SignalKind?,
  save_repair: concurrent fn(Str, Migration),
) -> Results {
  // So the claims of `visit` cover every change.
  claim never uses Driver except [visit]

  usable_slots = rollout.servers.sum(server => min(server.slots, server.customers.size))
  with Board = BoardState(rollout, pace.revisit_after, pace.halt_after),
      SharedBrake = BoardBrake {} {
    // The second interrupt cancels whatever the first one left to finish.
    tasks.cancel_when(
      () => tasks.each_index(
        min(pace.jobs, usable_slots),
        _ => take_turns(rollout.goal, pace.patience, save_repair),
      ),
      () => interrupts.wait_for_second(wait_for_interrupt, after_first: wind_down),
    )
    Board.results()
  }
}

// The first interrupt lets the visits that are under way finish, and loose ends be tied up.
fn wind_down() {
  Board.note_interrupt()
  Announcer.interrupted()
}

fn take_turns(goal: Goal, patience: Patience, save_repair: fn(Str, Migration)) {
  // A visit is for the turn that this task was given, and starts from that customer's progress.
  claim before Board.customer(turn) { last Board.next returned :start(given, _) and given == turn }
  claim before visit(migration, assignment) {
    last Board.customer(_) returned customer
      and customer.name == assignment.customer
      and customer.migration == migration
      and last Board.next returned :start(_, follows_interrupt)
      and assignment.follows_interrupt == follows_interrupt
  }

  // What the visit left is handed back, under the same turn.
  claim before Board.end_turn(turn, migration) {
    last Board.next returned :start(given, _)
      and given == turn
      and last visit(migration: visited) returned _
      and visited == migration
  }

  // Each turn has one visit, and is ended before the next is asked for.
  claim before Board.next() {
    after Board.next() returned :start(_, _) {
      Board.customer called and visit called and Board.end_turn called
    }
  }

  claim before visit.visit { visit.visit.calls.size == Board.end_turn.calls.size }

  while not tasks.is_canceled() {
    match Board.next() {
      :start(turn, follows_interrupt) => {
        var customer = Board.customer(turn)
        assignment = Assignment { customer: customer.name, goal, patience, follows_interrupt }
        visit(edit customer.migration, assignment, save_repair)
        save_repair(customer.name, customer.migration)
        Announcer.visit_ended(customer)
        Board.end_turn(turn, customer.migration)
      }
      :wave_ended(halt) => if halt is some(cause) { Announcer.halted(cause) }
      :wait(time) => if board.changed.wait(time) is :canceled { return }
      :done => return
    }
  }
}

// The visits' brake is the one on the board, which a wave can also pull.
data BoardBrake {}

BoardBrake is SharedBrake {
  fn note_failure(self) {
    if Board.note_failure() is some(cause) { Announcer.halted(cause) }
  }

  fn is_halted(self) -> Bool { Board.is_halted() }
}
