// Decides whose turn it is. A customer goes from its server's line to `ready` when it gets one of
// that server's slots, then to `running`, and then it has either finished or is set aside.
import ./plan { Slots }

// Both are indexes.
pub data Turn { customer: Size, server: Size }

type Server { slots: Slots, taken: Size = 0, line: Deque<Size> = Deque() }
type Revisit { turn: Turn, due: MonotonicTime }

pub type Schedule {
  pause: Duration,
  servers: List<Server>,
  ready: Deque<Turn> = Deque(),
  running: List<Turn> = [],
  set_aside: Deque<Revisit> = Deque(),  // Every pause is as long, so the first is due first.
}
  // No server has more turns running than it has slots.
  claim every index, server in @servers {
    @running.count(turn => turn.server == index) <= server.slots
  }

  // A slot is held only by a turn that's ready or running, and so never by one that's set aside.
  claim every index, server in @servers {
    server.taken <= server.slots
      and server.taken
        == @ready.count(turn => turn.server == index) + @running.count(turn => turn.server == index)
  }

pub type Next = start(Turn) | wait(Duration) | done

// `pause` is how long a customer stays set aside.
pub fn Schedule.new(slots: [Slots], pause: Duration) -> Schedule {
  Schedule { pause, servers: slots.map(count => Server { slots: count }) }
}

pub fn Schedule.add(edit self, turn: Turn) {
  edit server = @servers[turn.server]
  if server.taken < server.slots {
    server.taken += 1
    @ready.push_back(turn)
  } else {
    server.line.push_back(turn.customer)
  }
}

// After `wait`, ask again when that time has passed or a turn has ended.
pub fn Schedule.next(edit self, now: MonotonicTime) -> Next {
  // A turn that's handed out counts as running.
  claim @running == if result is :start(turn) { old @running + [turn] } else { old @running }

  while @set_aside.first() is some(revisit) and revisit.due <= now {
    @add(revisit.turn)
    @set_aside.pop_front()
  }

  if @ready.pop_front() is some(turn) {
    @running.push(turn)
    return :start(turn)
  }

  if @set_aside.first() is some(revisit) { return :wait(revisit.due - now) }
  if @running.is_empty() { :done } else { :wait(forever) }
}

// Ends a running turn, and passes its slot to the next in line.
pub fn Schedule.finish(edit self, turn: Turn) {
  @running.swap_remove(@running.find(turn) else panic("only a running turn can end"))
  edit server = @servers[turn.server]
  if server.line.pop_front() is some(customer) {
    @ready.push_back(Turn { customer, server: turn.server })
  } else {
    server.taken -= 1
  }
}

// Ends a running turn, and gives the customer another after the pause.
pub fn Schedule.revisit_later(edit self, turn: Turn, now: MonotonicTime) {
  @finish(turn)
  @set_aside.push_back(Revisit { turn, due: now + @pause })
}
