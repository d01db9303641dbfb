// Decides whose turn it is. A customer goes from its server's line to `ready` when it gets one of
// that server's slots, then to `running`, and then it has either finished or is set aside.
import ./plan { Slots }

// Both are indexes.
pub data Turn { customer: Size, server: Size }

type Server { slots: Slots, taken: Size = 0, line: Deque<Size> = Deque() }
type Revisit { turn: Turn, due: MonotonicTime }

pub type Schedule {
  pause: Duration,
  servers: List<Server>,
  ready: Deque<Turn> = Deque(),
  running: List<Turn> = [],
  set_aside: Deque<Revisit> = Deque(),  // Every pause is as long, so the first is due first.
}
  // No server has more turns running than it has slots.
  claim every index, server in @servers {
    @running.count(turn => turn.server == index) <= server.slots
  }

  // A slot is held only by a turn that's ready or running, and so never by one that's set aside.
  claim every index, server in @servers {
    server.taken <= server.slots
      and server.taken
        == @ready.count(turn => turn.server == index) + @running.count(turn => turn.server == index)
  }

  // A customer has one turn at most, and so never two that are running.
  claim every customer: Size { @turns_of(customer) <= 1 }

  // Nobody waits in line for a server that has a free slot.
  claim every server in @servers { server.line.is_empty() or server.taken == server.slots }

  // Every turn is on one of these servers.
  claim every turn in @ready { turn.server < @servers.size }
  claim every turn in @running { turn.server < @servers.size }
  claim every revisit in @set_aside { revisit.turn.server < @servers.size }

// How many times the customer is in a line, ready, running or set aside.
pub spec fn Schedule.turns_of(self, customer: Int) -> Int {
  in_line(@servers, customer)
    + @ready.count(turn => turn.customer == customer)
    + @running.count(turn => turn.customer == customer)
    + @set_aside.count(revisit => revisit.turn.customer == customer)
}

pub spec fn Schedule.running_of(self, customer: Int) -> Int {
  @running.count(turn => turn.customer == customer)
}

spec fn in_line(servers: [Server], customer: Int) -> Int {
  servers.sum(server => server.line.count(waiting => waiting == customer))
}

pub type Next = start(Turn) | wait(Duration) | done

// `pause` is how long a customer stays set aside.
pub fn Schedule.new(slots: [Slots], pause: Duration) -> Schedule {
  claim every customer: Size { result.turns_of(customer) == 0 }

  Schedule { pause, servers: slots.map(count => Server { slots: count }) }
}

pub fn Schedule.add(edit self, turn: Turn) {
  proved require @turns_of(turn.customer) == 0
  claim every customer: Size {
    @turns_of(customer) == if customer == turn.customer { 1 } else { (old self).turns_of(customer) }
  }

  edit server = @servers[turn.server]
  if server.taken < server.slots {
    server.taken += 1
    @ready.push_back(turn)
  } else {
    server.line.push_back(turn.customer)
  }
}

// Begins a wave, in a schedule that's empty.
pub fn Schedule.add_all(edit self, turns: [Turn]) {
  proved require every customer: Size {
    @turns_of(customer) == 0 and turns.count(turn => turn.customer == customer) <= 1
  }

  claim every customer: Size {
    @turns_of(customer) == turns.count(turn => turn.customer == customer)
  }

  for at, next in turns {
    invariant every customer: Size {
      @turns_of(customer) == turns[..at].count(turn => turn.customer == customer)
    }

    @add(next)
  }
}

// After `wait`, ask again when that time has passed or a turn has ended.
pub fn Schedule.next(edit self, now: MonotonicTime) -> Next {
  // A turn that's handed out counts as running.
  claim @running == if result is :start(turn) { old @running + [turn] } else { old @running }

  // Nobody is dropped, and the schedule is done just when nobody is left.
  claim every customer: Size { @turns_of(customer) == (old self).turns_of(customer) }
  claim (result is :done) == every customer: Size { @turns_of(customer) == 0 }

  // A turn is for a customer who hasn't finished, and who has no other turn running.
  claim if result is :start(turn) {
    @turns_of(turn.customer) == 1 and @running.count(other => other.customer == turn.customer) == 1
  }

  while @set_aside.first() is some(revisit) and revisit.due <= now {
    invariant every customer: Size { @turns_of(customer) == (old self).turns_of(customer) }

    turn = revisit.turn
    @set_aside.pop_front()
    @add(turn)
  }

  prove if @set_aside.first() is some(revisit) { @turns_of(revisit.turn.customer) > 0 }
  prove if @running.first() is some(turn) { @turns_of(turn.customer) > 0 }
  if @ready.pop_front() is some(turn) {
    @running.push(turn)
    return :start(turn)
  }

  if @set_aside.first() is some(revisit) { return :wait(revisit.due - now) }
  if @running.is_empty() { :done } else { :wait(forever) }
}

// Drops every turn that isn't running, unless its customer is one of these.
pub fn Schedule.keep_only(edit self, kept: Set<Size>) {
  claim @running == old @running
  claim every customer: Size { 0 <= @running_of(customer) <= (old self).turns_of(customer) }
  claim every customer: Size {
    @turns_of(customer)
      == if kept.has(customer) { (old self).turns_of(customer) } else { @running_of(customer) }
  }

  @set_aside.retain(revisit => kept.has(revisit.turn.customer))
  prove every customer: Size {
    @set_aside.count(revisit => revisit.turn.customer == customer)
      == if kept.has(customer) {
        (old @set_aside).count(revisit => revisit.turn.customer == customer)
      } else {
        0
      }
  }

  for at, edit server in @servers {
    invariant every customer: Size {
      in_line(@servers, customer)
        == if kept.has(customer) {
          in_line(old @servers, customer)
        } else {
          in_line(@servers[at..], customer)
        }
    }

    server.line.retain(customer => kept.has(customer))
  }

  var dropped = @ready.filter(turn => not kept.has(turn.customer))
  @ready.retain(turn => kept.has(turn.customer))
  prove every customer: Size {
    @ready.count(turn => turn.customer == customer)
      == if kept.has(customer) { (old @ready).count(turn => turn.customer == customer) } else { 0 }
  }

  while dropped.pop_front() is some(turn) {
    invariant every index, server in @servers {
      server.taken <= server.slots
        and server.taken
          == @ready.count(other => other.server == index)
            + @running.count(other => other.server == index)
            + dropped.count(other => other.server == index)
    }

    invariant every customer: Size {
      @turns_of(customer)
        == if kept.has(customer) { (old self).turns_of(customer) } else { @running_of(customer) }
    }

    pass_on_slot(edit @servers, edit @ready, turn)
  }
}

// Ends a running turn, and passes its slot to the next in line.
pub fn Schedule.finish(edit self, turn: Turn) {
  claim every customer: Size {
    @turns_of(customer) == if customer == turn.customer { 0 } else { (old self).turns_of(customer) }
  }

  claim (old self).turns_of(turn.customer) == 1

  @running.swap_remove(@running.find(turn) else panic("only a running turn can end"))
  pass_on_slot(edit @servers, edit @ready, turn)
}

fn pass_on_slot(edit servers: List<Server>, edit ready: Deque<Turn>, turn: Turn) {
  edit server = servers[turn.server]
  if server.line.pop_front() is some(customer) {
    ready.push_back(Turn { customer, server: turn.server })
  } else {
    server.taken -= 1
  }
}

// Ends a running turn, and gives the customer another after the pause.
pub fn Schedule.revisit_later(edit self, turn: Turn, now: MonotonicTime) {
  claim every customer: Size { @turns_of(customer) == (old self).turns_of(customer) }
  claim @turns_of(turn.customer) == 1 and @set_aside.last()?.turn == turn

  @finish(turn)
  @set_aside.push_back(Revisit { turn, due: now + @pause })
}
