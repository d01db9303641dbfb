// migrate PLAN DATABASES
import cli
import io
import unix { SignalKind }
import ./board { Results }
import ./driver { Driver }
import ./fleet { Announcer, Jobs, Pace }
import ./halt { Limit }
import ./interrupts
import ./migration { Goal, Migration, Tries }
import ./plan { Plan }
import ./progress { Backlog }
import ./record { Record, SaveTurns }
import ./repair { Repair }
import ./report { Commentary }
import ./rollout { Rollout }
import ./stand_in { DiskTurns, StandIn }
import ./troubles { Script, Troubled, Troubles }
import ./visit { Patience }

// Walks every customer's database to one version, and reports where each one ended up.
data Options {
  plan: cli.File,             // the official steps, the servers with their customers, and any waves
  databases: cli.File,        // the folder of stand-in databases
  target: Size?,              // the version to reach (default: the last step)
  only: List<Text>,           // migrate just this customer, and skip the rest; waves still apply
  jobs: Jobs = 8,             // how many databases to work on at once
  lock_timeout: Wait = 2s,    // how long a request may wait for a lock
  reply_timeout: Wait = 30s,  // how long a request may take in all
  revisit_after: Wait = 5s,   // how long a busy database is set aside
  tries: Tries = 5,           // give up on a database after N busy or lost requests in a row
  halt_after: Limit?,         // apply no more steps once N customers have had one fail
  troubles: cli.File?,        // a script of things that go wrong in the stand-in
} where lock_timeout < reply_timeout, "--lock-timeout has to be less than --reply-timeout"

type Wait = Duration where it >= 0s, "can't be negative"

Options is cli.Cli {
  plan as "PLAN", databases as "DATABASES", only as "--only CUSTOMER", jobs as "-j --jobs"
}

fn Options.pace(self) -> Pace {
  patience = Patience { lock_timeout: @lock_timeout, reply_timeout: @reply_timeout, tries: @tries }
  Pace { jobs: @jobs, revisit_after: @revisit_after, patience, halt_after: @halt_after }
}

const could_not_start: u8 = 2
const report_lost: u8 = 4

// These are the fleet's goal and result, and the repairs that the record held before it.
spec fn is_this_run(results: Results, repairs: Map<Text, Repair>, goal: Goal) -> Bool {
  last fleet.migrate(rollout: given) returned found
    and given.goal == goal
    and found == results
    and last record.load returned loaded
    and identical(loaded, repairs)
}

fn main() -> u8 {
  // Only the fleet talks to the databases, and the report and the exit code are about its result.
  claim never uses Driver except [fleet.migrate]
  claim fleet.migrate.calls.size <= 1
  claim before report.render(results, repairs, shown) {
    is_this_run(results, repairs, shown.goal)
      and last fleet.migrate(rollout: given) returned _
      and given.only == shown.only
  }

  claim before report.verdict(customers, repairs, goal) {
    last fleet.migrate returned results
      and results.customers == customers
      and is_this_run(results, repairs, goal)
  }

  // The fleet is given just the names on the command line, and only if they're all in the plan.
  claim before fleet.migrate(rollout: given) {
    last plan.Plan.unknown_customers(_, names) returned unknown
      and unknown.is_empty()
      and last cli.read<Options> returned options
      and names == options.only
      and if given.only is some(named) { named == Set.of(names) } else { names.is_empty() }
  }

  claim result == report_lost
    or not fleet.migrate called
    or (last report.verdict returned verdict and result == verdict.exit_code)

  // A print that blocks would stop every task, even in the middle of a step, and keep interrupts
  // out. So it's only for the messages with which the program ends, and as `progress.print`'s last
  // resort. The two that take a lock would log only if their wait had no end.
  claim never uses Stderr except [cli.report, io.report, progress.print]
  claim never uses Log except [cli.report, io.report, progress.print, io.Folder.lock, io.update]
  claim never uses Console except [cli.read, cli.report, io.write_stdout]

  options = cli.read<Options>("migrate") catch e { return cli.report(e) }
  setup = prepare(options) catch refusal { return refusal.report() }
  interrupts.survive_hangups(() => {
    results = interrupts.receive_during(wait_for_interrupt => run(setup, wait_for_interrupt))
    print_report(results, setup)
  })
}

// All that a run needs. It has the folder to itself for as long as this lasts.
type Setup {
  rollout: Rollout,
  pace: Pace,
  script: Script,
  folder: Path,
  lock: io.Lock,               // Nothing reads this, but dropping it would let a second run in.
  earlier: Map<Text, Repair>,  // The repairs that were open when the run began, by customer.
}

// Checks every input and takes the lock, or fails with a Refusal. It changes nothing.
fn prepare(options: Options) -> Setup {
  official = read_plan(options.plan)
  target = choose_target(options.target, official)
  only = choose_customers(options.only, official)
  script = read_troubles(options.troubles, official)
  folder = options.databases.path()
  lock = lock_databases(folder)
  earlier = record.load(folder, official.customers()) catch e { fail Refusal("{e}") }

  Plan { steps, servers, waves } = take official
  rollout = Rollout { goal: Goal { steps, target }, servers, waves, only }
  Setup { rollout, pace: options.pace(), script, folder, lock, earlier }
}

fn read_plan(file: cli.File) -> Plan {
  source = io.read(file.path()) catch e { fail Refusal("{e}") }
  plan.parse(source) catch e { fail Refusal("{file}: {e}") }
}

fn choose_target(given: Size?, official: Plan) -> Size {
  last = official.steps.size
  target = given else last
  if target > last {
    fail Refusal("--target is {target}, but the last version is {last}")
  }

  target
}

// Returns none if there are no names, and so nobody is skipped.
fn choose_customers(names: [Text], official: Plan) -> Set<Text>? {
  unknown = official.unknown_customers(names)
  if not unknown.is_empty() {
    fail Refusal { reasons: unknown.map(name => "--only: the plan has no customer {name}") }
  }

  if names.is_empty() { none } else { Set.of(names) }
}

fn read_troubles(given: cli.File?, official: Plan) -> Script {
  file = given else return Script.empty()
  source = io.read(file.path()) catch e { fail Refusal("{e}") }
  troubles.parse(source, official) catch e { fail Refusal("{file}: {e}") }
}

// Two runs at once would each use all of a server's slots.
fn lock_databases(folder: Path) -> io.Lock {
  io.Folder.open_to_edit(folder).lock(wait: 0s) catch e {
    fail Refusal(if e.reason is :busy { "another run is using these databases" } else { "{e}" })
  }
}

// Why a run can't start.
type Refusal { reasons: List<LogLine> }

fn Refusal.new(take reason: LogLine) -> Refusal { Refusal { reasons: [reason] } }

fn Refusal.report(self) -> u8 {
  for reason in @reasons { _ = io.report(could_not_start, "migrate: {reason}") }
  could_not_start
}

// Migrates through the stand-in, and prints progress meanwhile.
fn run(setup: Setup, wait_for_interrupt: concurrent fn() -> SignalKind?) -> Results {
  with DiskTurns = stand_in.disk_turns(),
      Driver = StandIn { folder: setup.folder },
      Troubles = copy setup.script,
      Driver = Troubled {},
      Record = record.Contents(setup.earlier),
      SaveTurns = record.save_turns(),
      Backlog = progress.empty_backlog(),
      Announcer = Commentary { goal: setup.rollout.goal } {
    progress.print_during(() => {
      results = fleet.migrate(
        setup.rollout,
        setup.pace,
        wait_for_interrupt,
        save_repair: (customer, migration) => save_repair(customer, migration, setup),
      )

      save_final_repairs(results, setup)
      results
    })
  }
}

fn save_repair(customer: Str, migration: Migration, setup: Setup) {
  open = repair.to_save_during_run(setup.earlier.get(customer), migration, setup.rollout.goal)
  record.keep(setup.folder, customer, open, warn: progress.say)
}

// Only now is it known where an interrupt left each database. Failed saves are retried too.
fn save_final_repairs(results: Results, setup: Setup) {
  for customer in results.customers {
    earlier = setup.earlier.get(customer.name)
    open = repair.to_save_at_end(earlier, customer.migration, setup.rollout.goal)
    record.keep(setup.folder, customer.name, open, warn: progress.say)
  }
}

// Returns the exit code.
fn print_report(results: Results, setup: Setup) -> u8 {
  io.write_stdout(report.render(results, setup.earlier, setup.rollout)) catch e {
    return io.report(report_lost, "migrate: the report was lost: {e}")
  }

  report.verdict(results.customers, setup.earlier, setup.rollout.goal).exit_code
}
