fn turn(customer: Size, server: Size) -> Turn { Turn { customer, server } }

test "a full server doesn't hold up the others" {
  var schedule = Schedule([2, 1], 5s)
  now = Clock.monotonic()
  for customer, server in [0, 0, 0, 1] { schedule.add(turn(customer, server)) }

  expect schedule.next(now) == :start(turn(0, 0))
  expect schedule.next(now) == :start(turn(1, 0))
  expect schedule.next(now) == :start(turn(3, 1))
  expect schedule.next(now) == :wait(forever)

  schedule.finish(turn(1, 0))
  expect schedule.next(now) == :start(turn(2, 0))
}

test "a customer that's set aside gives up its slot, and comes back after the pause" {
  var schedule = Schedule([1], 5s)
  now = Clock.monotonic()
  for customer in 0..2 { schedule.add(turn(customer, 0)) }

  expect schedule.next(now) == :start(turn(0, 0))
  schedule.revisit_later(turn(0, 0), now)
  expect schedule.next(now) == :start(turn(1, 0))
  schedule.finish(turn(1, 0))

  expect schedule.next(now + 4s) == :wait(1s)
  expect schedule.next(now + 5s) == :start(turn(0, 0))
  schedule.finish(turn(0, 0))
  expect schedule.next(now + 5s) == :done
}

type ServerIndex = Size where it < 3
type Spacing = Int where 1 <= it <= 4
type Event = ask | finish(u8) | set_aside(u8) | drop_every(Spacing) | tick

// The model keeps one of these for each customer.
type Place = due(MonotonicTime) | running | finished

test "a schedule agrees with a plain list" (homes: List<ServerIndex>, events: List<Event>) {
  slots: List<Slots> = [1, 2, 3]
  var schedule = Schedule(slots, 2s), now = Clock.monotonic()
  var places = List.filled(homes.size, Place.due(now))
  turns = List.filled_by(homes.size, customer => turn(customer, homes[customer]))
  for each_turn in turns { schedule.add(each_turn) }

  for event in events {
    running = turns.filter(t => places[t.customer] is :running)
    may_start = turns.filter(t => {
      has_room = running.count(other => other.server == t.server) < slots[t.server]
      has_room and places[t.customer] is :due(due) and due <= now
    })

    match event {
      :ask => match schedule.next(now) {
        :start(started) => {
          expect may_start.has(started)
          places[started.customer] = :running
        }
        :wait(_) => expect may_start.is_empty() and places.any(place => place is not :finished)
        :done => expect places.all(place => place is :finished)
      }
      :finish(pick) => if not running.is_empty() {
        ended = running[Int(pick) % running.size]
        schedule.finish(ended)
        places[ended.customer] = :finished
      }
      :set_aside(pick) => if not running.is_empty() {
        ended = running[Int(pick) % running.size]
        schedule.revisit_later(ended, now)
        places[ended.customer] = :due(now + 2s)
      }
      :drop_every(spacing) => {
        kept = turns.map(t => t.customer).filter(customer => customer % spacing != 0)
        schedule.keep_only(Set.of(kept))
        for customer, edit place in places {
          if place is :due(_) and not kept.has(customer) { place = :finished }
        }
      }
      :tick => now += 1s
    }
  }
}
