// Advances several customers at once, until each has an outcome.
import tasks
import ./driver { Driver }
import ./migration { Goal, Migration }
import ./plan { Server }
import ./schedule { Next, Schedule, Turn }
import ./visit { Patience, visit }

pub type Jobs = Int where it >= 1

// `jobs` is how many databases may be worked on at once, across all the servers.
pub data Pace { jobs: Jobs, revisit_after: Duration, patience: Patience }

pub data Customer { name: Text, server: Text, migration: Migration = Migration() }

// Returns the customers in the order that the servers list them. After an interrupt, some may have
// no outcome. `wait_for_interrupt` returns false if it's canceled.
pub fn migrate(
  servers: [Server],
  goal: Goal,
  pace: Pace,
  wait_for_interrupt: concurrent fn() -> Bool,
  after_visit: concurrent fn(Customer),
) -> List<Customer> {
  // So the claims of `visit` cover every change.
  claim never uses Driver except [visit]

  var schedule = Schedule(servers.map(server => server.slots), pace.revisit_after)
  var customers = List<Customer>()
  for index, server in servers {
    invariant every number: Size {
      if number >= customers.size { schedule.turns_of(number) == 0 }
    }

    for name in server.customers {
      invariant every number: Size {
        if number >= customers.size { schedule.turns_of(number) == 0 }
      }

      schedule.add(Turn { customer: customers.size, server: index })
      customers.push(Customer { name, server: server.name })
    }
  }

  usable_slots = servers.sum(server => min(server.slots, server.customers.size))
  with Board = State { schedule, customers } {
    tasks.cancel_when(
      () => tasks.each_index(
        min(pace.jobs, usable_slots),
        _ => take_turns(goal, pace.patience, after_visit),
      ),
      () => watch_for_interrupts(wait_for_interrupt),
    )
    Board.all_customers()
  }
}

// The first interrupt lets the visits that are under way finish. This returns at the second, which
// cancels them.
fn watch_for_interrupts(wait_for_interrupt: fn() -> Bool) {
  if not wait_for_interrupt() { return }
  Board.stop()
  Log.line("finishing the databases that are under way; interrupt again to stop at once")
  _ = wait_for_interrupt()
}

fn take_turns(goal: Goal, patience: Patience, after_visit: fn(Customer)) {
  loop {
    match Board.next() {
      :start(turn) => {
        var customer = Board.customer(turn)
        visit(edit customer.migration, customer.name, goal, patience)
        after_visit(customer)
        Board.end_turn(turn, customer)
      }
      :wait(time) => if board_changed.wait(time) is :canceled { return }
      :done => return
    }
  }
}

// What the tasks share.
shared port Board = State { next, customer, end_turn, stop, all_customers }

type State { schedule: Schedule, customers: List<Customer>, is_stopping: Bool = false }

const board_changed = tasks.Notify.new()

fn State.next(edit self) -> Next {
  if @is_stopping { :done } else { @schedule.next(Clock.monotonic()) }
}

fn State.customer(self, turn: Turn) -> Customer { @customers[turn.customer] }
fn State.all_customers(self) -> List<Customer> { @customers }

fn State.end_turn(edit self, turn: Turn, take customer: Customer) {
  if customer.migration.outcome is none {
    @schedule.revisit_later(turn, Clock.monotonic())
  } else {
    @schedule.finish(turn)
  }

  @customers[turn.customer] = customer
  board_changed.wake_all()
}

fn State.stop(edit self) {
  @is_stopping = true
  board_changed.wake_all()
}
