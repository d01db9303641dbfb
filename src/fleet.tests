import sim
import tasks
import ./fake_announcer { FakeAnnouncer }
import ./fake_driver { FakeDatabase, FakeDriver, OutsideEdit, Span, database_at, most_at_once }
import ./history { Entry }
import ./migration { Outcome }
import ./plan { Name, Server, Wave }
import ./report
import ./samples { history_at, no_interrupt, sample_steps, save_nothing }

fn pace(jobs: Jobs) -> Pace {
  patience = Patience { lock_timeout: 2s, reply_timeout: 30s, tries: 3 }
  Pace { jobs, revisit_after: 10s, patience }
}

fn run(rollout: Rollout, speed: Pace) -> Results {
  migrate(rollout, speed, wait_for_interrupt: no_interrupt, save_repair: save_nothing)
}

// That many sample steps, with the last as the target.
fn goal_of(count: Size, irreversible: [Int] = []) -> Goal {
  Goal { steps: sample_steps(count, irreversible), target: count }
}

const two_servers: List<Server> = [
  Server { name: "east", slots: 2, customers: ["ann", "bo", "cy", "di"] },
  Server { name: "west", slots: 1, customers: ["ed", "flo"] },
]

const everyone: List<Name> = two_servers.flat_map(server => server.customers)

fn driver_of(databases: [FakeDatabase]) -> FakeDriver {
  var driver = FakeDriver { databases: Map() }
  for index, database in databases { driver.databases[everyone[index]] = database }
  driver
}

// No server has more requests at once than it has slots, and no database has two.
fn expect_within_slots(spans: [Span], servers: [Server]) {
  for server in servers {
    expect most_at_once(spans, server.customers) <= server.slots
    expect server.customers.all(name => most_at_once(spans, [name]) <= 1)
  }
}

test "several customers advance at once, within the slots and the jobs"
    with Driver = driver_of(List.filled(6, database_at(0))) {
  jobs: Jobs = each(1, 2, 3, 100)
  customers = run(Rollout { goal: goal_of(2), servers: two_servers }, pace(jobs)).customers
  expect customers.map(customer => customer.name) == everyone
  expect customers.all(customer => customer.migration.outcome == :at_target)
  for spans in [Driver.reads, Driver.changes, Driver.reads + Driver.changes] {
    expect most_at_once(spans, everyone) == min(jobs, 3)
    expect most_at_once(spans, two_servers[0].customers) == min(jobs, 2)
    expect most_at_once(spans, two_servers[1].customers) == 1
  }
}

test "others go ahead while a busy database is set aside"
    with Driver = driver_of([database_at(0, busy: ["apply s1"]), database_at(0)]) {
  servers = [Server { name: "east", customers: ["ann", "bo"] }]
  customers = run(Rollout { goal: goal_of(1), servers }, pace(4)).customers
  expect customers.all(customer => customer.migration.outcome == :at_target)
  expect Driver.changes.map(span => span.customer) == ["ann", "bo", "ann"]
  expect Driver.changes[2].from - Driver.changes[0].until >= 10s
}

test "a read that breaks keeps its slot until its deadline"
    with Driver = driver_of([database_at(0), database_at(0)]) {
  servers = [Server { name: "east", customers: ["ann", "bo"] }]
  customers = simulate(
    replay: "error(the_connection_breaks_while_the_read_runs, 1)",
    () => run(Rollout { goal: goal_of(1), servers }, pace(4)).customers,
  )

  expect customers.all(customer => customer.migration.outcome == :at_target)
  expect Driver.reads.map(span => span.customer) == ["ann", "bo", "ann"]
  expect Driver.reads[1].from - Driver.reads[0].from >= 30s
}

test "a plan with no customers is done at once" with Driver = driver_of([]) {
  expect run(Rollout { goal: goal_of(0), servers: [] }, pace(4)).customers.is_empty()
}

const patched: List<Entry> = [Entry { name: "s1", sql: "patched" }]

// The report's rows, as "name server from now", and the names under its hand repairs.
fn read_report(customers: [Customer], goal: Goal) -> (List<Text>, List<Text>) {
  lines = report.render(Results { customers }, Map(), Rollout { goal, servers: [] })
    .lines()
    .map(line => line.words().map(word => "{word}"))
  rows = lines[1..].split_where(words => words.is_empty())
  (
    rows[0].map(words => words[..4].join(" ")),
    lines.filter(words => words is [_, "on", _]).map(words => words[0]),
  )
}

test "a database that's missing, or edited by someone else, is reported and holds nobody up" {
  // The edit comes on the way up, or in the rollback.
  request = each("apply s2", "undo s2")
  databases = [history_at(0), patched].map(history => FakeDatabase {
    history: [],
    failing: ["apply s3"],
    outside_edit: OutsideEdit { request, history },
  })

  servers = [Server { name: "east", customers: ["ann", "bo", "gone", "cy"] }]
  goal = goal_of(3)
  with Driver = driver_of(databases + [database_at(1)]) {
    (rows, repairs) = read_report(run(Rollout { goal, servers }, pace(4)).customers, goal)
    expect rows == ["ann east 0 0", "bo east 0 ?", "gone east ? ?", "cy east 1 3"]
    expect repairs == ["ann", "bo", "gone"]
    expect Driver.databases["ann"].history == [] and Driver.databases["bo"].history == patched
  }
}

fn mixed_fleet() -> FakeDriver {
  driver_of([
    database_at(2, busy: ["read", "apply s4"]),
    database_at(2, ["apply s4"], busy: ["undo s3"]),
    database_at(0, ["apply s4"]),
    FakeDatabase { history: patched },
    database_at(3),
    database_at(2, ["apply s4", "undo s3"]),
  ])
}

test "whatever is lost or late, the rules hold and the results are true"
    with Driver = mixed_fleet() {
  goal = goal_of(4, irreversible: [2])
  customers = simulate(() => run(Rollout { goal, servers: two_servers }, pace(4)).customers)

  expect customers.map(customer => customer.name) == everyone
  expect Driver.databases["di"].history == patched
  expect_within_slots(Driver.reads + Driver.changes, two_servers)

  for index, customer in customers {
    migration = customer.migration
    recorded = Driver.databases[customer.name].history
    if migration.position is some(position) {
      versions = [position.version, migration.unanswered?.version_after() else position.version]
      expect versions.any(version => recorded == history_at(version))
      expect recorded.size >= position.start
    }

    // An outage can outlast every try. Otherwise, the faults make no difference.
    if migration.outcome is some(:gave_up(_)) and Sim.has_faults() { continue }
    expect summary(migration.outcome, recorded.size)
      == [
        "at_target 4",
        "rolled_back 2",
        "blocked 2",
        "disagrees 1",
        "at_target 4",
        "undo_failed 3",
      ][index]
  }
}

fn summary(outcome: Outcome?, version: Int) -> Text {
  name = match outcome {
    some(:at_target) => "at_target"
    some(:rolled_back) => "rolled_back"
    some(:blocked(_)) => "blocked"
    some(:undo_failed(_)) => "undo_failed"
    some(:disagrees(_)) => "disagrees"
    else => "something else"
  }

  "{name} {version}"
}

type Version = Size where it <= 4
type Number = Size where 1 <= it <= 4
data Case { start: Version, failing: Number?, failing_undo: Number?, busy: Number? }
type Cases = List<Case> where it.size <= 6

// Works out the final version from the spec's words.
fn model_version(case: Case, target: Int, irreversible: [Int]) -> Int {
  if case.start >= target { return case.start }
  failing = case.failing else return target
  if failing <= case.start or failing > target { return target }

  var version: Int = failing - 1
  while version > case.start and not irreversible.has(version) and case.failing_undo != version {
    version -= 1
  }

  version
}

fn database_for(case: Case) -> FakeDatabase {
  var database = database_at(case.start)
  if case.failing is some(number) { database.failing.push("apply s{number}") }
  if case.failing_undo is some(number) { database.failing.push("undo s{number}") }
  if case.busy is some(number) {
    database.busy = ["read", "apply s{number}", "undo s{number}"]
  }

  database
}

test "the final versions and the report agree with a model" (
  cases: Cases,
  target: Version,
  marked: List<Number>,
) {
  irreversible = marked.map(number => Int(number))
  servers = [Server { name: "east", slots: 2, customers: everyone[..cases.size] }]
  with Driver = driver_of(cases.map(case => database_for(case))) {
    goal = Goal { steps: sample_steps(4, irreversible), target }
    customers = run(Rollout { goal, servers }, pace(4)).customers
    (rows, repairs) = read_report(customers, goal)
    expect customers.size == cases.size and rows.size == cases.size
    for index, customer in customers {
      version = Driver.databases[customer.name].history.size
      expect version == model_version(cases[index], target, irreversible)
      expect customer.migration.position?.version == version

      start = cases[index].start
      expect rows[index] == "{everyone[index]} east {start} {version}"
      expect repairs.count(name => name == customer.name)
        == if start < version < target { 1 } else { 0 }
    }

    expect_within_slots(Driver.reads + Driver.changes, servers)
  }
}

test "a wave waits for one that's set aside, and goes in the server's order"
    with Driver =
      driver_of([database_at(0), database_at(0, busy: ["read"]), database_at(0), database_at(0)]) {
  servers = [Server { name: "east", customers: ["ann", "bo", "cy", "di"] }]
  waves = [
    Wave { name: "first", customers: ["di", "bo"] },
    Wave { name: "second", customers: ["cy"] },
  ]
  results = run(Rollout { goal: goal_of(1), servers, waves }, pace(4))
  expect Driver.reads.map(span => span.customer) == ["bo", "di", "bo", "cy", "ann"]
  expect results.customers.all(customer => customer.migration.outcome == :at_target)
  expect results.halt is none
}

test "after a wave of one, the rest get all their slots and jobs"
    with Driver = driver_of(List.filled(6, database_at(0))) {
  waves = [Wave { name: "canary", customers: ["flo"] }]
  _ = run(Rollout { goal: goal_of(2), servers: two_servers, waves }, pace(8))
  expect most_at_once(Driver.changes, everyone) == 3
}

// Group 3 is the customers in no wave.
type Group = Size where it <= 3
data Member { case: Case, group: Group }

// Makes a wave of each group that has a member, with as many misses as asked for and allowed.
fn waves_of(members: [Member], may_miss: [Group]) -> List<Wave> {
  var waves = List<Wave>()
  for group, misses in may_miss {
    var customers = List<Name>()
    for index, member in members {
      if member.group == group { customers.push(everyone[index]) }
    }

    if customers.is_empty() { continue }
    waves.push(Wave { name: "w{group}", customers, may_miss: min(misses, customers.size - 1) })
  }

  waves
}

fn member_named(members: [Member], name: Str) -> Member {
  members[everyone.find_where(other => other == name) else panic("no such customer")]
}

test "a rollout in waves agrees with a model" (
  members: [Member; 6],
  may_miss: [Group; 3],
  target: Version,
) {
  expect_rollout(members, may_miss, target, none)
}

test "a rollout to named customers agrees with that model" (
  members: [Member; 6],
  may_miss: [Group; 3],
  target: Version,
  skipping: List<CustomerIndex>,
) {
  skipped = skipping.map(index => everyone[index])
  named = everyone.filter(name => not skipped.has(name)).map(name => "{name}")
  expect_rollout(members, may_miss, target, Set.of(named))
}

type CustomerIndex = Size where it < 6

fn is_left_out(name: Str, only: Set<Text>?) -> Bool { only is some(named) and not named.has(name) }

fn expect_rollout(members: [Member], may_miss: [Group], target: Version, only: Set<Text>?) {
  waves = waves_of(members, may_miss)
  with Driver = driver_of(members.map(member => database_for(member.case))) {
    goal = Goal { steps: sample_steps(4, irreversible: [2]), target }
    results = run(Rollout { goal, servers: two_servers, waves, only }, pace(4))

    // The first wave in which too many fall short is the last to get a step.
    var last_group = 3, first_halt: Halt? = none
    for wave in waves {
      group = member_named(members, wave.customers[0]).group
      is_judged = only is none
        or everyone.any(
          name => not is_left_out(name, only) and member_named(members, name).group > group
        )
      missed = wave.customers.count(
        name => is_left_out(name, only)
          or model_version(member_named(members, name).case, target, [2]) < target
      )
      if is_judged and missed > wave.may_miss {
        last_group = group
        first_halt =
          :after_wave(wave, missed, wave.customers.count(name => is_left_out(name, only)))
        break
      }
    }

    expect results.halt == first_halt
    for index, member in members {
      migration = results.customers[index].migration
      if is_left_out(everyone[index], only) {
        expect migration == Migration.skipped()
        continue
      }

      is_held = member.group > last_group and member.case.start < target
      version: Int = if is_held {
        member.case.start
      } else {
        model_version(member.case, target, [2])
      }

      expect Driver.databases[everyone[index]].history.size == version
      expect migration.final_version() == version and (migration.outcome == :held_back) == is_held
    }

    spans = Driver.reads + Driver.changes
    expect not spans.any(span => is_left_out(span.customer, only))
    expect_within_slots(spans, two_servers)
    for early in spans {
      group = member_named(members, early.customer).group
      expect spans.all(
        late => member_named(members, late.customer).group <= group or early.until <= late.from
      )
    }
  }
}

test "whatever is lost or late, a halt stops every step and no rollback"
    with Announcer = FakeAnnouncer {},
      Driver = driver_of([
        database_at(2, ["apply s4"], busy: ["undo s3"]),
        database_at(0, busy: ["apply s3"]),
        database_at(2, ["apply s4"]),
        database_at(0),
        database_at(3, ["apply s4"]),
        database_at(1),
      ]) {
  (may_miss, limit): (Int, Limit) = each((2, 1), (2, 2), (1, 3), (2, 3))
  canaries = Wave { name: "canaries", customers: ["ann", "bo", "ed"], may_miss }
  results = simulate(
    () => migrate(
      Rollout { goal: goal_of(4), servers: two_servers, waves: [canaries] },
      Pace { ..pace(4), halt_after: limit },
      wait_for_interrupt: no_interrupt,
      save_repair: (_, _) => { _ = tasks.sleep(300ms) },
    )
  )

  failures = results.customers.count(customer => customer.migration.failure is not none)
  expect Announcer.halts.size == if results.halt is none { 0 } else { 1 }
  expect if results.halt is some(:by_brake(_)) {
    failures >= limit
  } else {
    results.halt is not none or failures < limit
  }

  for halted_at in Announcer.halts {
    expect Driver.applies.all(sent => sent.deadline - pace(4).patience.reply_timeout <= halted_at)
  }

  if canaries.customers.count(name => Driver.databases[name].history.size < 4) > may_miss {
    expect Driver.applies.all(sent => canaries.customers.has(sent.customer))
  }

  expect_within_slots(Driver.reads + Driver.changes, two_servers)
  for customer in results.customers {
    migration = customer.migration

    // An outage can outlast every try.
    if migration.outcome is some(:gave_up(_)) and Sim.has_faults() { continue }
    version = Driver.databases[customer.name].history.size
    expect migration.final_version() == version and not migration.needs_repair()
    if migration.failure is not none {
      expect migration.outcome == :rolled_back and migration.position?.start == version
    } else {
      expect migration.outcome == if version == 4 { :at_target } else { :held_back }
      expect version == 4 or results.halt is not none
    }
  }
}

test "a named customer gets no step ahead of a canary that's skipped"
    with Driver = driver_of(List.filled(6, database_at(0))) {
  waves = [Wave { name: "canary", customers: ["flo"] }]
  goal = goal_of(1)
  results = run(Rollout { goal, servers: two_servers, waves, only: Set.of(["ann"]) }, pace(4))
  expect results.customers[0].migration.outcome == :held_back and Driver.requests == ["read"]
}

test "whatever is lost or late, only the named customers get requests" with Driver = mixed_fleet() {
  named: List<Text> = ["ann", "bo", "cy", "ed"]
  waves = [Wave { name: "canaries", customers: ["di", "ed"], may_miss: 1 }]
  goal = goal_of(4, irreversible: [2])
  speed = Pace { ..pace(4), halt_after: 1 }
  rollout = Rollout { goal, servers: two_servers, waves, only: Set.of(named) }
  results = simulate(() => run(rollout, speed))

  spans = Driver.reads + Driver.changes
  expect spans.all(span => named.has(span.customer))
  expect_within_slots(spans, two_servers)
  for customer in results.customers {
    expect customer.migration.outcome is not none
    expect (customer.migration == Migration.skipped()) == not named.has(customer.name)
  }
}

test "whatever is lost or late, one interrupt leaves no rollback unfinished and no step in doubt"
    with Driver = driver_of([
      database_at(2, ["apply s4"], busy: ["undo s3"]),
      database_at(0, busy: ["apply s3"]),
      database_at(1, ["apply s4"], busy: ["undo s3", "undo s2"]),
      database_at(0),
      database_at(2, ["apply s4"], busy: ["undo s3"]),
      database_at(1),
    ]) {
  delay = each(2500ms, 6500ms, 15500ms)
  results = simulate(
    () => migrate(
      Rollout { goal: goal_of(4), servers: two_servers },
      pace(3),
      wait_for_interrupt: () => if tasks.sleep(delay) is :woke { :hup } else { none },
      save_repair: save_nothing,
    )
  )

  expect_within_slots(Driver.reads + Driver.changes, two_servers)
  for customer in results.customers {
    migration = customer.migration

    // An outage can outlast every try.
    if migration.outcome is some(:gave_up(_)) and Sim.has_faults() { continue }
    expect not migration.needs_repair()
    expect migration.position is none
      or migration.final_version() == Driver.databases[customer.name].history.size
    expect (migration.failure is not none) == (migration.outcome == :rolled_back)
  }
}

test "a database that turns unreadable gets nothing more, and doesn't count toward the brake"
    with Driver = driver_of([database_at(0), database_at(0)]) {
  Driver.change.answer_next(:unreadable("a link"))
  servers = [Server { name: "east", customers: ["ann", "bo"] }]
  goal = goal_of(2)
  customers = run(Rollout { goal, servers }, Pace { ..pace(1), halt_after: 1 }).customers
  expect read_report(customers, goal) == (["ann east 0 ?", "bo east 0 2"], ["ann"])
  expect Driver.change.calls.map(call => call.args.customer) == ["ann", "bo", "bo"]
}
