// Databases in memory. Whatever test uses them also checks the rules at every request.
import sim
import ./driver { Change, Driver, Timing }
import ./history { Entry }
import ./samples { history_at }

// `failing` lists the requests that always fail, such as "apply s3". Each item of `busy` makes one
// such request, or one "read", find the database locked.
pub data FakeDatabase {
  history: List<Entry>,
  failing: List<Text> = [],
  busy: List<Text> = [],
  outside_edit: OutsideEdit? = none,
}

// Someone else replaces the history, just before this request arrives.
pub data OutsideEdit { request: Text, history: List<Entry> }

fn FakeDatabase.is_locked(edit self, request: Str) -> Bool {
  index = @busy.find(request) else return false
  @busy.remove(index)
  true
}

pub fn database_at(
  version: Size,
  take failing: List<Text> = [],
  take busy: List<Text> = [],
) -> FakeDatabase {
  FakeDatabase { history: history_at(version), failing, busy }
}

pub shared type FakeDriver {
  pub databases: Map<Text, FakeDatabase>,
  pub requests: List<Text> = [],
  pub reads: List<Span> = [],
  pub changes: List<Span> = [],
  pub applies: List<Apply> = [],
}

// A request to apply a step. Its deadline shows when it was sent, however late it arrived.
pub data Apply { customer: Text, deadline: MonotonicTime }

// When a request kept its server occupied.
pub data Span { customer: Text, from: MonotonicTime, until: MonotonicTime }

const request_time = 1s

// Returns none if the request came too late, and was dropped.
fn occupy(customer: Str, timing: Timing) -> Span? {
  now = Clock.monotonic()
  if now >= timing.deadline { return none }
  Span { customer, from: now, until: min(now + request_time, timing.deadline) }
}

// The most of these requests that these customers' databases were ever running at once.
pub fn most_at_once(spans: [Span], customers: [Text]) -> Int {
  theirs = spans.filter(span => customers.has(span.customer))
  theirs.map(span => theirs.count(other => other.from <= span.from < other.until)).max() else 0
}

pub FakeDriver is Driver {
  fn read_history(edit self, customer: Str, timing: Timing) -> Driver.read_history {
    @reads.push(occupy(customer, timing) else return :canceled)
    if sim.should_fail("the connection breaks while the read runs") { return :malformed }
    Sim.delay(request_time.ms())

    @requests.push("read")
    edit database = @databases.get(customer) else return :unreadable("no such database")
    if database.is_locked("read") { return :busy }
    :history(database.history)
  }

  fn change(edit self, customer: Str, change: Change, timing: Timing) -> Driver.change {
    if change.direction is :apply { @applies.push(Apply { customer, deadline: timing.deadline }) }
    @changes.push(occupy(customer, timing) else return :lost)
    Sim.delay(request_time.ms())

    request = "{change.direction.name} {change.step.name}"
    @requests.push(request)
    edit database = @databases.get(customer) else panic("a missing database was changed")

    if database.outside_edit is some(outside) and outside.request == request {
      database.history = outside.history
      return :other_history(database.history)
    }

    // Apart from that, nobody else changes a database, so the worker has to pick the right step.
    version = database.history.size
    expect database.history == history_at(version)
    expect change.fits(database.history)
    expect ["apply s{version + 1}", "undo s{version}"].has(request)
    expect change.direction is :apply or not change.step.is_irreversible

    if database.is_locked(request) { return :busy }
    if database.failing.has(request) { return :failed("bad SQL") }
    match change.direction {
      :apply => database.history.push(Entry.of(change.step))
      :undo => database.history.truncate(version - 1)
    }

    if sim.should_fail("the connection breaks after the commit") { :lost } else { :done }
  }
}
