// These tests hold the real lock on a database's file, with no script of troubles.
import system { FakeDisk }
import ./board { Customer }
import ./fake_announcer { FakeAnnouncer }
import ./fleet { Announcer, Pace }
import ./migration { Goal }
import ./plan { Name, Server, Step }
import ./rollout { Rollout }
import ./samples { history_at, no_interrupt, sample_steps, save_nothing }
import ./visit { Patience }

fn contents_at(version: Size) -> List<u8> {
  json.encode(Database { history: history_at(version) }).into_bytes()
}

// Ann and Bo are at version 1.
fn two_databases() -> FakeDisk {
  var disk = FakeDisk.new()
  for name in ["ann", "bo"] { disk.files["db/{name}.json"] = contents_at(1) }
  disk
}

with Fs, Disk, FileInfo, FileControl = two_databases(),
  DiskTurns = disk_turns(),
  Driver = StandIn { folder: "db" }

const steps: List<Step> = sample_steps(3)

// Runs `work` while someone else has Ann's file locked for `time`, and then leaves it at `version`.
fn while_locked<T>(time: Duration, version: Size, work: concurrent fn() -> T) -> T {
  (_, result) = tasks.all(
    () => io.update("db/ann.json", _ => {
      _ = tasks.sleep(time)
      contents_at(version)
    }),
    () => {
      _ = tasks.sleep(100ms)
      work()
    },
  )

  result
}

// Applies or undoes Ann's next step, with two seconds to get the lock.
fn request(direction: driver.Direction, reply_timeout: Duration = 30s) -> Driver.change {
  index = if direction is :apply { 1 } else { 0 }
  change = Change { direction, step: steps[index], earlier: steps[..index] }
  timing = Timing { lock_timeout: 2s, deadline: Clock.monotonic() + reply_timeout }
  tasks.limit_waits(reply_timeout, () => Driver.change("ann", change, timing))
}

fn has_version(customer: Str, version: Size) -> Bool {
  json.decode_strict<Database>(io.read("db/{customer}.json")).history == history_at(version)
}

test "a file that stays locked is busy once the lock timeout has passed, and isn't changed" {
  direction: driver.Direction = each(:apply, :undo)
  while_locked(10s, 1, () => {
    began = Clock.monotonic()
    expect request(direction) == :busy
    expect 2s <= Clock.monotonic() - began < 2100ms
    expect io.read("db/ann.json") == contents_at(1)
  })

  expect has_version("ann", 1)
  expect request(direction) == :done
}

test "a lock that's released in time is waited for" {
  expect while_locked(1s, 1, () => request(:apply)) == :done
  expect has_version("ann", 2)
}

test "a change is checked against the history that the lock's holder left" {
  expect while_locked(1s, 2, () => request(:apply)) == :other_history(history_at(2))
  expect has_version("ann", 2)
}

test "a request whose deadline comes while it waits for the lock is dropped for good" {
  expect while_locked(1500ms, 1, () => request(:apply, reply_timeout: 1s)) == :lost
  expect has_version("ann", 1)
}

test "of three requests at once for the same step, one runs it" {
  replies = simulate(only: [], () => tasks.map_index(3, _ => request(:apply)))
  expect replies.count(reply => reply is :done) == 1
  expect has_version("ann", 2)
}

fn migrate_all(servers: [Server], pace: Pace) -> List<Customer> {
  rollout = Rollout { goal: Goal { steps, target: 3 }, servers }
  fleet.migrate(
    rollout,
    pace,
    wait_for_interrupt: no_interrupt,
    save_repair: save_nothing,
  ).customers
}

test "a locked database is set aside and revisited, or given up on, and isn't rolled back" {
  is_released = each(true, false)
  servers = [Server { name: "east", customers: ["ann", "bo"] }]
  patience = Patience { lock_timeout: 2s, reply_timeout: 30s, tries: 3 }
  pace = Pace { jobs: 2, revisit_after: 5s, patience }
  customers = while_locked(if is_released { 12s } else { 60s }, 1, () => migrate_all(servers, pace))

  expect Driver.change.calls.map(call => call.args.customer)[..5]
    == ["ann", "bo", "bo", "ann", "ann"]
  expect customers[0].migration.outcome == if is_released { :at_target } else { :gave_up(:busy) }
  expect customers[0].migration.failure is none
  expect has_version("ann", if is_released { 3 } else { 1 }) and has_version("bo", 3)
}

// Makes these databases at version 1, and runs `work` while someone else has them all locked.
fn while_all_locked<T>(names: [Name], work: fn() -> T) -> T {
  for name in names { io.save("db/{name}.json", contents_at(1)) }
  tasks.cancel_when(
    () => {
      _ = tasks.sleep(100ms)
      work()
    },
    () => _ = tasks.map(names, name => keep_locked(name)),
  )
}

// Holds the database's lock until this task is canceled.
fn keep_locked(name: Str) {
  io.update("db/{name}.json", _ => {
    _ = tasks.sleep(forever)
    contents_at(1)
  }) catch _ {
    expect tasks.is_canceled()
  }
}

fn crowd(size: Size) -> List<Name> { List.filled_by(size, index => "c{index}") }

test "a server full of locked databases doesn't hold up another server"
    with Announcer = FakeAnnouncer {} {
  locked = crowd(40)
  servers = [
    Server { name: "east", slots: 40, customers: locked },
    Server { name: "west", customers: ["ann"] },
  ]

  patience = Patience { lock_timeout: 2s, reply_timeout: 3s, tries: 2 }
  customers = while_all_locked(locked, () => {
    began = Clock.monotonic()
    migrated = migrate_all(servers, Pace { jobs: 41, revisit_after: 5s, patience })
    expect Announcer.last_visits["ann"] - began < 1s
    migrated
  })

  expect customers[..40].all(customer => customer.migration.outcome == :gave_up(:busy))
  expect customers[40].migration.outcome == :at_target and has_version("ann", 3)
}

// A request each for more databases than there are turns on the disk, all sent after so many tenths
// of a second.
data Burst { is_locked: Bool, only_reads: Bool, tenths: Tenths }
type Bursts = List<Burst> where it.size <= 3
type Tenths = Int where 0 <= it <= 5

test "an answer, and the time that it takes, depend only on that database's lock" (
  bursts: Bursts,
  lock_tenths: Tenths,
) {
  burst_size = max_requests_on_disk + 1
  names = crowd(bursts.size * burst_size)
  var locked: List<Name> = ["bo"]
  for index, name in names {
    io.save("db/{name}.json", contents_at(1))
    if bursts[index / burst_size].is_locked { locked.push(name) }
  }

  lock_timeout = 100ms * lock_tenths

  _ = while_all_locked(locked, () => tasks.map_index(names.size, index => {
    burst = bursts[index / burst_size]
    _ = tasks.sleep(100ms * burst.tenths)
    began = Clock.monotonic()
    timing = Timing { lock_timeout, deadline: began + 30s }
    change = Change { direction: :apply, step: steps[1], earlier: steps[..1] }
    if burst.only_reads {
      expect Driver.read_history(names[index], timing) == :history(history_at(1))
    } else {
      expect Driver.change(names[index], change, timing)
        == if burst.is_locked { :busy } else { :done }
    }

    waited = if burst.is_locked and not burst.only_reads { lock_timeout } else { 0s }
    expect waited <= Clock.monotonic() - began < waited + 50ms
  }))
}
