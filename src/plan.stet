// The plan file: the official steps, the shared servers, the customers on each, and the waves.
import json { Json }

pub type Name = Text where not it.is_blank(), "can't be blank"

// A blank one would count as a way back, and undo nothing.
pub type Down = Text where not it.is_blank(), "can't be blank"

// The step at index i takes a database from version i to version i + 1.
pub data Step { name: Name, up: Text, down: Down? = none, is_irreversible: Bool = false }
  where is_irreversible == (down is none), "needs either a down or the mark irreversible, not both"

pub type Slots = Int where it >= 1

// `slots` is how many of the server's databases may be worked on at once.
pub data Server { name: Name, slots: Slots = 1, customers: List<Name> }

pub type Misses = Int where it >= 0, "can't be negative"

// If more than `may_miss` of a wave's customers miss the target, the run halts.
pub data Wave { name: Name, customers: List<Name>, may_miss: Misses = 0 }
  where not customers.is_empty(), "a wave needs at least one customer",
    may_miss < customers.size, "may_miss has to be less than the number of customers"

pub data Plan { steps: List<Step>, servers: List<Server>, waves: List<Wave> = [] }

pub Step is Json { is_irreversible as "irreversible" }
pub Plan is Json

// Everyone, in the order that the servers list them.
pub fn Plan.customers(self) -> List<Name> { @servers.flat_map(server => server.customers) }

pub data RepeatedName { kind: Kind, name: Text }
pub type Kind = step | server | customer | wave

RepeatedName is Shown {
  fn text(self) -> LogLine { "the {@kind.name} {@name} is listed twice" }
}

pub data RepeatedInWaves { customer: Text }

RepeatedInWaves is Shown {
  fn text(self) -> LogLine { "the customer {@customer} is listed twice in the waves" }
}

pub data OnNoServer { wave: Text, customer: Text }

OnNoServer is Shown {
  fn text(self) -> LogLine {
    "the customer {@customer} of the wave {@wave} is on no server"
  }
}

// A customer's name becomes a file's, and the standard library marks its unfinished saves with this
// prefix. Whatever skips or cleans up those would take the customer's files for them.
const reserved_prefix = ".partial-tree-of-"

pub data BadName { customer: Text }

BadName is Shown {
  fn text(self) -> LogLine {
    "the name of the customer {@customer} can't have a slash or begin with {reserved_prefix}"
  }
}

pub data BlankDown { step: Text }

BlankDown is Shown {
  fn text(self) -> LogLine {
    "the step {@step} has a blank down; if it needs no undoing, write \"-- nothing to undo\""
  }
}

// A customer that was listed twice would be worked on by two tasks at once, and a server that was
// would get twice its slots.
pub fn parse(source: [u8]) -> Plan {
  claim if succeeds {
    are_distinct(result.servers.map(server => server.name))
      and are_distinct(result.servers.flat_map(server => server.customers))
      and are_distinct(result.waves.flat_map(wave => wave.customers))
  }

  plan = json.decode_strict<Plan>(source) catch e {
    if find_blank_down(source) is some(blank) { fail blank }
    fail e
  }

  customers = plan.customers()
  bad = customers.first_where(name => name.contains("/") or name.starts_with(reserved_prefix))
  if bad is some(customer) { fail BadName { customer } }

  refuse_repeats(:step, plan.steps.map(step => step.name))
  refuse_repeats(:server, plan.servers.map(server => server.name))
  refuse_repeats(:customer, customers)
  check_waves(plan)
  plan
}

fn check_waves(plan: Plan) {
  refuse_repeats(:wave, plan.waves.map(wave => wave.name))
  refuse_repeats(:customer, plan.waves.flat_map(wave => wave.customers)) catch repeated {
    fail RepeatedInWaves { customer: repeated.name }
  }

  known = Set.of(plan.customers())
  for wave in plan.waves {
    for customer in wave.customers {
      if not known.has(customer) { fail OnNoServer { wave: wave.name, customer } }
    }
  }
}

// Those of the names that are on no server, once each.
pub fn Plan.unknown_customers(self, names: [Text]) -> List<Text> {
  claim every name: Text {
    result.has(name)
      == (names.has(name)
        and not @servers.flat_map(server => server.customers).any(known => known == name))
  }

  known = Set.of(@customers())
  Set.of(names.filter(name => not known.has(name))).keys()
}

// For each customer that's in a wave, the index of that wave.
pub fn wave_indexes(waves: [Wave]) -> Map<Text, Size> {
  claim every name: Name {
    if result.get(name) is some(index) {
      index < waves.size and waves[index].customers.has(name)
    } else {
      every wave in waves { not wave.customers.has(name) }
    }
  }

  var indexes = Map<Text, Size>()
  for index, wave in waves {
    for customer in wave.customers { indexes[customer] = index }
  }

  indexes
}

// Enough of a plan to name a step that can't be read as a Step. JSON's error has only its index.
data Outline is Json { steps: List<StepOutline> }
data StepOutline { name: Text, down: Text? = none }

fn find_blank_down(source: [u8]) -> BlankDown? {
  outline = json.decode<Outline>(source) catch _ { return none }
  blank = try outline.steps.first_where(step => step.down is some(sql) and sql.is_blank())
  BlankDown { step: blank.name }
}

spec fn are_distinct(names: [Name]) -> Bool {
  every later in 0..names.size {
    every earlier in 0..later { names[earlier] != names[later] }
  }
}

fn refuse_repeats(kind: Kind, names: [Name]) {
  claim succeeds == are_distinct(names)

  var seen = Set<Text>()
  for index, name in names {
    invariant every other: Text {
      seen.has(other) == any at in 0..index { names[at] == other }
    }

    if not seen.add(name) { fail RepeatedName { kind, name } }
  }
}
