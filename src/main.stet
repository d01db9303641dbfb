// migrate PLAN DATABASES
import cli
import io
import sockets
import ./board { Results }
import ./driver { Driver }
import ./fleet { Announcer, Jobs, Pace }
import ./halt { Limit }
import ./interrupts
import ./migration { Goal, Tries }
import ./plan
import ./progress { Backlog }
import ./record { Record, SaveTurns }
import ./repair { Repair }
import ./report { Commentary }
import ./rollout { Rollout }
import ./stand_in { DiskTurns, StandIn }
import ./troubles { Script, Troubled, Troubles }
import ./visit { Patience }

// Walks every customer's database to one version, and reports where each one ended up.
data Options {
  plan: cli.File,             // the official steps, the servers with their customers, and any waves
  databases: cli.File,        // the folder of stand-in databases
  target: Size?,              // the version to reach (default: the last step)
  only: List<Text>,           // migrate just this customer, and skip the rest; waves still apply
  jobs: Jobs = 8,             // how many databases to work on at once
  lock_timeout: Wait = 2s,    // how long a request may wait for a lock
  reply_timeout: Wait = 30s,  // how long a request may take in all
  revisit_after: Wait = 5s,   // how long a busy database is set aside
  tries: Tries = 5,           // give up on a database after N busy or lost requests in a row
  halt_after: Limit?,         // apply no more steps once N customers have had one fail
  troubles: cli.File?,        // a script of things that go wrong in the stand-in
} where lock_timeout < reply_timeout, "--lock-timeout has to be less than --reply-timeout"

type Wait = Duration where it >= 0s, "can't be negative"

Options is cli.Cli {
  plan as "PLAN", databases as "DATABASES", only as "--only CUSTOMER", jobs as "-j --jobs"
}

fn Options.pace(self) -> Pace {
  patience = Patience { lock_timeout: @lock_timeout, reply_timeout: @reply_timeout, tries: @tries }
  Pace { jobs: @jobs, revisit_after: @revisit_after, patience, halt_after: @halt_after }
}

const could_not_start: u8 = 2
const report_lost: u8 = 4

// These are the fleet's goal and result, and the repairs that the record held before it.
spec fn is_this_run(results: Results, repairs: Map<Text, Repair>, goal: Goal) -> Bool {
  last fleet.migrate(rollout: given) returned found
    and given.goal == goal
    and found == results
    and last record.load returned loaded
    and identical(loaded, repairs)
}

fn main() -> u8 {
  // Only the fleet talks to the databases, and the report and the exit code are about its result.
  claim never uses Driver except [fleet.migrate]
  claim fleet.migrate.calls.size <= 1
  claim before report.render(results, repairs, shown) {
    is_this_run(results, repairs, shown.goal)
      and last fleet.migrate(rollout: given) returned _
      and given.only == shown.only
  }

  claim before report.verdict(customers, repairs, goal) {
    last fleet.migrate returned results
      and results.customers == customers
      and is_this_run(results, repairs, goal)
  }

  // The fleet is given just the names on the command line, and only if they're all in the plan.
  claim before fleet.migrate(rollout: given) {
    last plan.Plan.unknown_customers(_, names) returned unknown
      and unknown.is_empty()
      and last cli.read<Options> returned options
      and names == options.only
      and if given.only is some(named) { named == Set.of(names) } else { names.is_empty() }
  }

  claim result == report_lost
    or not fleet.migrate called
    or (last report.verdict returned verdict and result == verdict.exit_code)

  // A print that blocks would stop every task, even in the middle of a step, and keep interrupts
  // out. So it's only for the messages with which the program ends, and as `progress.print`'s last
  // resort. The two that take a lock would log only if their wait had no end.
  claim never uses Stderr except [cli.report, io.report, progress.print]
  claim never uses Log except [cli.report, io.report, progress.print, io.Folder.lock, io.update]
  claim never uses Console except [cli.read, cli.report, io.write_stdout]

  options = cli.read<Options>("migrate") catch e { return cli.report(e) }
  source = io.read(options.plan.path()) catch e { return refuse("{e}") }
  official = plan.parse(source) catch e { return refuse("{options.plan}: {e}") }
  target = options.target else official.steps.size
  if target > official.steps.size {
    return refuse("--target is {target}, but the last version is {official.steps.size}")
  }

  only = if options.only.is_empty() { none } else { some(Set.of(options.only)) }
  unknown = official.unknown_customers(options.only)
  for name in unknown { _ = refuse("--only: the plan has no customer {name}") }
  if not unknown.is_empty() { return could_not_start }

  var script = Script.empty()
  if options.troubles is some(file) {
    text = io.read(file.path()) catch e { return refuse("{e}") }
    script = troubles.parse(text, official) catch e { return refuse("{file}: {e}") }
  }

  // Two runs at once would each use all of a server's slots.
  folder = options.databases.path()
  _lock = io.Folder.open_to_edit(folder).lock(wait: 0s) catch e {
    return refuse(if e.reason is :busy { "another run is using these databases" } else { "{e}" })
  }

  listed = official.servers.flat_map(server => server.customers)
  earlier = record.load(folder, listed) catch e { return refuse("{e}") }
  goal = Goal { steps: official.steps, target }
  rollout = Rollout { goal, servers: official.servers, waves: official.waves, only }
  with DiskTurns = stand_in.disk_turns(),
      Driver = StandIn { folder },
      Troubles = script,
      Driver = Troubled {},
      Record = record.Contents(earlier),
      SaveTurns = record.save_turns(),
      Backlog = progress.empty_backlog(),
      Announcer = Commentary { goal } {
    // A hangup mustn't end the program once the work is over, either, or the report would be lost.
    sockets.ignore_signals([:hup], () => {
      finished = interrupts.receive_during(wait_for_interrupt => {
        progress.print_during(() => {
          results = fleet.migrate(
            rollout,
            options.pace(),
            wait_for_interrupt,
            save_repair: (name, migration) => {
              record.keep(
                folder,
                name,
                repair.open_so_far(earlier.get(name), migration, goal),
                progress.say,
              )
            },
          )

          // Only now is it known where an interrupt left each database. Failed saves are retried
          // too.
          for customer in results.customers {
            open = repair.left_open(earlier.get(customer.name), customer.migration, goal)
            record.keep(folder, customer.name, open, progress.say)
          }

          results
        })
      })

      io.write_stdout(report.render(finished, earlier, rollout)) catch e {
        return io.report(report_lost, "migrate: the report was lost: {e}")
      }

      report.verdict(finished.customers, earlier, goal).exit_code
    })
  }
}

fn refuse(message: LogLine) -> u8 { io.report(could_not_start, "migrate: {message}") }
