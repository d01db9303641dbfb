// migrate PLAN
import cli
import io
import ./plan

// Checks a plan for moving customer databases to one version.
data Options { plan: cli.File }

Options is cli.Cli { plan as "PLAN" }

fn main() -> u8 {
  options = cli.read<Options>("migrate") catch e { return cli.report(e) }
  source = io.read(options.plan.path()) catch e { return io.report(2, "migrate: {e}") }
  official = plan.parse(source) catch e { return io.report(2, "migrate: {options.plan}: {e}") }
  Console.print("steps: {official.steps.size}, servers: {official.servers.size}")
  0
}
