// Databases in memory. Whatever test uses them also checks the rules at every request.
import sim
import ./driver { Change, Driver, Timing }
import ./history { Entry }
import ./samples { history_at }

// `failing` lists the requests that always fail, such as "apply s3". Each item of `busy` makes one
// such request, or one "read", find the database locked.
pub data FakeDatabase { history: List<Entry>, failing: List<Text> = [], busy: List<Text> = [] }

fn FakeDatabase.is_locked(edit self, request: Str) -> Bool {
  index = @busy.find(request) else return false
  @busy.remove(index)
  true
}

pub fn database_at(
  version: Size,
  take failing: List<Text> = [],
  take busy: List<Text> = [],
) -> FakeDatabase {
  FakeDatabase { history: history_at(version), failing, busy }
}

pub shared type FakeDriver {
  pub databases: Map<Text, FakeDatabase>,
  pub requests: List<Text> = [],
  pub changes: List<Span> = [],
}

// When a change kept its server occupied.
pub data Span { customer: Text, from: MonotonicTime, until: MonotonicTime }

const change_time = 1s

// The most changes that these customers' databases were ever running at once.
pub fn most_at_once(changes: [Span], customers: [Text]) -> Int {
  theirs = changes.filter(span => customers.has(span.customer))
  theirs.map(span => theirs.count(other => other.from <= span.from < other.until)).max() else 0
}

pub FakeDriver is Driver {
  fn read_history(edit self, customer: Str, _timing: Timing) -> Driver.read_history {
    @requests.push("read")
    edit database = @databases.get(customer) else return :unreadable("no such database")
    if database.is_locked("read") { return :busy }
    :history(database.history)
  }

  fn change(edit self, customer: Str, change: Change, timing: Timing) -> Driver.change {
    now = Clock.monotonic()
    if now >= timing.deadline { return :lost }
    @changes.push(Span { customer, from: now, until: min(now + change_time, timing.deadline) })
    Sim.delay(change_time.ms())

    request = "{change.direction.name} {change.step.name}"
    @requests.push(request)
    edit database = @databases.get(customer) else panic("a missing database was changed")

    // Nobody else changes these databases, so the worker always has to pick the right step.
    version = database.history.size
    expect database.history == history_at(version)
    expect change.fits(database.history)
    expect ["apply s{version + 1}", "undo s{version}"].has(request)
    expect change.direction is :apply or not change.step.is_irreversible

    if database.is_locked(request) { return :busy }
    if database.failing.has(request) { return :failed("bad SQL") }
    match change.direction {
      :apply => database.history.push(Entry.of(change.step))
      :undo => database.history.truncate(version - 1)
    }

    if sim.should_fail("the connection breaks after the commit") { :lost } else { :done }
  }
}
