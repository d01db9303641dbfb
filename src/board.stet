// What the fleet's tasks share: each customer's progress, whose turn it is, the wave that's under
// way, and whether the run has halted or been interrupted.
import tasks
import ./halt { Brake, Halt, Limit }
import ./migration { Migration }
import ./plan { Wave, wave_indexes }
import ./rollout { Rollout }
import ./schedule { Schedule, Turn }

part board_terms

// `wave` is an index. The customers in no wave have the one after the last wave's.
pub data Customer { name: Text, server: Text, wave: Size = 0, migration: Migration = Migration() }

pub data Results { customers: List<Customer>, halt: Halt? = none }

pub shared port Board = BoardState {
  next,
  customer,
  end_turn,
  note_failure,
  is_halted,
  note_interrupt,
  results,
}

pub type BoardState {
  schedule: Schedule,
  customers: List<Customer>,
  waves: List<Wave>,
  turns: List<List<Turn>>,  // Each wave's, and then those of the customers in no wave.
  skipped: List<Size>,      // How many customers of each are skipped. They count as misses.
  last_wave: Size,          // The run ends with this one, so it isn't judged.
  wave: Size = 0,           // The one that's under way.
  missed: Size,             // How many of its customers have missed so far.
  brake: Brake,
  is_interrupted: Bool = false,
}
  // A customer is in the schedule just from the start of its wave until it has an outcome. After an
  // interrupt, that's only if it has a loose end or its turn is running.
  claim every number: Size {
    is_wanted =
      not @is_interrupted or has_loose_end(@customers, number) or @schedule.running_of(number) > 0
    @schedule.turns_of(number)
      == if is_in_wave(@customers, number, @wave)
          and is_unfinished(@customers, number)
          and is_wanted {
            1
          } else {
            0
          }
  }

  // Everyone in an earlier wave has an outcome, and in a later one they're skipped or yet to start.
  claim every customer in @customers {
    (if customer.wave < @wave { customer.migration.outcome is not none })
      and (if customer.wave > @wave {
        customer.migration == Migration() or customer.migration == Migration.skipped()
      })
  }

  // The run doesn't end before the wave of anyone who isn't skipped.
  claim @wave <= @last_wave <= @waves.size
  claim every customer in @customers {
    if customer.wave > @last_wave { customer.migration.is_skipped() }
  }

  // Unless the run has halted, every earlier wave ended within its may_miss.
  claim @missed == misses_in(@customers, @wave) and @skipped.size == @waves.size + 1
  claim every wave, count in @skipped {
    if wave > @wave { count == misses_in(@customers, wave) }
  }
  claim every index, wave in @waves {
    if index < @wave and @brake.halt is none { misses_in(@customers, index) <= wave.may_miss }
  }

  // A turn is kept for each customer in a later wave, unless it's skipped.
  claim are_turns_of(@turns, @customers, @wave + 1) and @turns.size == @waves.size + 1

  // A halt is never lifted.
  claim every method { old @brake.halt is none or @brake.halt == old @brake.halt }

  // An outcome is final, so a skipped customer stays skipped.
  claim every method {
    every index, was in old @customers {
      if was.migration.outcome is not none { @customers[index].migration == was.migration }
    }
  }

  // Nobody is added, dropped, renamed or moved.
  claim every method {
    @customers.size == old @customers.size and every index, customer in @customers {
      customer.name == (old @customers)[index].name
        and customer.server == (old @customers)[index].server
        and customer.wave == (old @customers)[index].wave
    }
  }

pub fn BoardState.new(rollout: Rollout, revisit_after: Duration, halt_after: Limit?) -> BoardState {
  claim not result.is_interrupted and result.wave == 0 and result.waves == rollout.waves
  claim result.brake.halt is none and result.brake.limit == halt_after
  claim every customer in result.customers {
    is_listed(customer, rollout.waves) and starts_rightly(customer, rollout.only)
  }

  claim if rollout.only is none { result.last_wave == rollout.waves.size }
  claim result.customers.map(customer => customer.name)
    == rollout.servers.flat_map(server => server.customers)

  Rollout { servers, waves, only, .. } = rollout
  indexes = wave_indexes(waves)
  var turns = List.filled(waves.size + 1, List<Turn>())
  var skipped = List.filled(waves.size + 1, Size(0))
  var customers = List<Customer>()
  for index, server in servers {
    invariant are_turns_of(turns, customers, 0) and turns.size == waves.size + 1

    for at, name in server.customers {
      invariant every customer in customers {
        starts_rightly(customer, only) and is_listed(customer, waves)
      }

      invariant are_turns_of(turns, customers, 0) and turns.size == waves.size + 1
      invariant every group, count in skipped { count == misses_in(customers, group) }
      invariant customers.map(customer => customer.name)
        == servers[..index].flat_map(earlier => earlier.customers) + server.customers[..at]

      wave = indexes.get(name) else waves.size
      if rollout.skips(name) {
        skipped[wave] += 1
        customers.push(Customer { name, server: server.name, wave, migration: Migration.skipped() })
      } else {
        turns[wave].push(Turn { customer: customers.size, server: index })
        customers.push(Customer { name, server: server.name, wave })
      }
    }
  }

  // Skipped customers mustn't halt a run that has no named one left.
  last_wave = if only is none {
    waves.size
  } else {
    turns.find_last_where(listed => not listed.is_empty()) else 0
  }

  var schedule = Schedule(servers.map(server => server.slots), revisit_after)
  schedule.add_all(turns[0])
  BoardState {
    schedule,
    customers,
    waves,
    turns,
    skipped,
    last_wave,
    missed: skipped[0],
    brake: Brake(halt_after),
  }
}

// Wakes the tasks that `next` told to wait.
pub const changed = tasks.Notify.new()

pub type Next =
  | start(turn: Turn, follows_interrupt: Bool)
  | wave_ended(Halt?)
  | wait(Duration)
  | done

fn BoardState.next(edit self) -> Next {
  // Only an unfinished customer gets a turn, and only an interrupt ends the run while there is one.
  claim if result is :start(turn, _) { is_unfinished(@customers, turn.customer) }
  claim if result is :done and not @is_interrupted {
    every number in 0..@customers.size { not is_unfinished(@customers, number) }
  }

  // Even an interrupt doesn't end it while a rollback is unfinished or a step is in doubt.
  claim if result is :done {
    every customer in @customers {
      customer.migration.outcome is not none
        or (customer.migration.failure is none and customer.migration.unanswered is none)
    }
  }

  // After an interrupt, nobody else gets a turn, and no wave is judged or begun.
  claim if result is :start(turn, follows_interrupt) {
    follows_interrupt == @is_interrupted
      and (not @is_interrupted or has_loose_end(@customers, turn.customer))
  }

  claim if @is_interrupted { @wave == old @wave }

  // A turn is for the wave that's under way.
  claim if result is :start(turn, _) { is_in_wave(@customers, turn.customer, @wave) }

  // The run halts here only for a wave that has ended with too many misses, and that's passed on.
  claim if result is :wave_ended(some(cause)) {
    old @brake.halt is none
      and @brake.halt == cause
      and cause is :after_wave(wave, missed, _)
      and wave == @waves[old @wave]
      and missed == misses_in(@customers, old @wave)
  } else {
    @brake.halt == old @brake.halt
  }

  claim identical(@customers, old @customers) and @is_interrupted == old @is_interrupted

  match @schedule.next(Clock.monotonic()) {
    :start(turn) => :start(turn, @is_interrupted)
    :wait(time) => :wait(time)
    :done => if @wave < @last_wave and not @is_interrupted {
      :wave_ended(@end_wave())
    } else {
      :done
    }
  }
}

// Judges the wave, and begins the next. That's done even after a halt, so that everyone is read.
fn BoardState.end_wave(edit self) -> Halt? {
  proved require not @is_interrupted
  proved require @wave < @last_wave and every number: Size { @schedule.turns_of(number) == 0 }

  halt = @brake.judge(@waves[@wave], @missed, @skipped[@wave])
  @wave += 1
  @missed = @skipped[@wave]
  @schedule.add_all(@turns[@wave])
  changed.wake_all()
  halt
}

fn BoardState.customer(self, turn: Turn) -> Customer { @customers[turn.customer] }
fn BoardState.results(self) -> Results { Results { customers: @customers, halt: @brake.halt } }
fn BoardState.note_failure(edit self) -> Halt? { @brake.note_failure() }
fn BoardState.is_halted(self) -> Bool { @brake.halt is not none }

fn BoardState.end_turn(edit self, turn: Turn, take migration: Migration) {
  // That customer's progress is kept, and nobody else's changes.
  claim every index, customer in @customers {
    customer.migration
      == if index == turn.customer { migration } else { (old @customers)[index].migration }
  }

  claim @is_interrupted == old @is_interrupted and @brake == old @brake

  if migration.outcome is none and (not @is_interrupted or migration.has_loose_end()) {
    @schedule.revisit_later(turn, Clock.monotonic())
  } else {
    @schedule.finish(turn)
  }

  if migration.has_missed() { @missed += 1 }
  @customers[turn.customer].migration = migration
  changed.wake_all()
}

// From now on, only the customers with a loose end get a turn. Unlike a halt, this doesn't hold
// back a visit that's under way.
fn BoardState.note_interrupt(edit self) {
  var kept = Set<Size>()
  for number, customer in @customers {
    invariant every other: Size {
      kept.has(other) == (other < number and has_loose_end(@customers, other))
    }

    if customer.migration.has_loose_end() { kept.add(number) }
  }

  @schedule.keep_only(kept)
  @is_interrupted = true
  changed.wake_all()
}
