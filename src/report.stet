// What the operator is told: lines of progress, and then the report, with each customer's version
// and what has to be repaired by hand.
import printf
import unicode
import ./board { Customer, Results }
import ./fleet { Announcer }
import ./halt { Halt }
import ./history { Disagreement }
import ./migration { Goal, Migration, Move, Outcome, failure_text, step_text }
import ./progress
import ./repair { Repair, to_report_as_earlier, to_save_at_end }
import ./rollout { Rollout }

// Words the lines of progress.
pub data Commentary { goal: read Goal }

pub Commentary is Announcer {
  fn visit_ended(self, customer: Customer) {
    migration = customer.migration
    state = if migration.outcome is none { "set aside" } else { result_text(migration, @goal) }
    progress.say(printf.replace_control_chars("{customer.name}: {state}"))
  }

  fn halted(self, cause: Halt) {
    progress.say("{cause.sentence()} No further step will be applied.")
  }

  fn interrupted(self) {
    progress.say("finishing the databases that are under way; interrupt again to stop at once")
  }
}

pub table Verdict | exit_code: u8 {
  all_at_target   | 0
  some_not_there  | 1
  repairs_needed  | 3
}

// `earlier` holds the repairs that were open when the run began, by customer.
pub fn verdict(customers: [Customer], earlier: Map<Text, Repair>, goal: Goal) -> Verdict {
  claim (result is :repairs_needed) == customers.any(
    customer => customer.migration.needs_repair()
      or to_report_as_earlier(earlier.get(customer.name), customer.migration, goal) is not none
  )

  claim (result is :all_at_target) == customers.all(
    customer => customer.migration.outcome is some(:at_target | :skipped)
      and not is_under_hand_repairs(customer, earlier, goal)
  )

  if customers.any(customer => is_under_hand_repairs(customer, earlier, goal)) {
    return :repairs_needed
  }

  is_done = customers.all(customer => is_at_target(customer) or is_skipped(customer))
  if is_done { :all_at_target } else { :some_not_there }
}

// This run left something to repair, or an earlier run's repair is still open.
fn is_under_hand_repairs(customer: Customer, earlier: Map<Text, Repair>, goal: Goal) -> Bool {
  customer.migration.needs_repair()
    or to_report_as_earlier(earlier.get(customer.name), customer.migration, goal) is not none
}

fn is_at_target(customer: Customer) -> Bool { customer.migration.outcome is some(:at_target) }
fn is_skipped(customer: Customer) -> Bool { customer.migration.is_skipped() }

pub fn render(results: Results, earlier: Map<Text, Repair>, rollout: Rollout) -> Text {
  // The report begins with a table, which has one row for each customer, with its final version.
  claim any unicode.format_table(_, _) returned text { result.starts_with(text) }
  claim before unicode.format_table(rows, _) {
    rows.size == results.customers.size + 1
      and every index, customer in results.customers { is_row_of(rows[index + 1], customer) }
  }

  customers = results.customers
  goal = rollout.goal
  var rows: List<List<Text>> = [["CUSTOMER", "SERVER", "FROM", "NOW", "RESULT"]]
  for customer in customers { rows.push(row(customer, goal)) }
  var report = unicode.format_table(rows, [:left, :left, :right, :right])

  broken = customers.filter(customer => is_under_hand_repairs(customer, earlier, goal))
  if not broken.is_empty() { report.add("\nHand repairs\n") }
  for customer in broken {
    report.add("  {printf.replace_control_chars("{customer.name} on {customer.server}")}\n")
    for line in repair_lines(customer.migration, earlier.get(customer.name), goal) {
      report.add("    {printf.replace_control_chars(line)}\n")
    }
  }

  report.add("\n")
  held_back = customers.count(customer => customer.migration.outcome is some(:held_back))
  if held_back > 0 {
    cause = results.halt else panic("only a halt holds a database back")
    report.add("{cause.sentence()} Held back: {held_back}.\n")
  }

  var arrived = "{customers.count(is_at_target)} of {customers.size - customers.count(is_skipped)}"
  if rollout.only is not none { arrived.add(" named") }
  report + "At version {goal.target}: {arrived}. Hand repairs: {broken.size}.\n"
}

spec fn is_row_of(cells: [Text], customer: Customer) -> Bool {
  cells is [name, server, _, now, _]
    and name == customer.name
    and server == customer.server
    and if customer.migration.final_version() is some(version) {
      now == signed_decimal(version)
    } else {
      now == "?"
    }
}

fn row(customer: Customer, goal: Goal) -> List<Text> {
  claim is_row_of(result, customer)

  migration = customer.migration
  (from, now) = (version_text(migration.position?.start), version_text(migration.final_version()))
  [customer.name, customer.server, from, now, result_text(migration, goal)]
}

fn version_text(version: Size?) -> Text {
  if version is some(known) { "{known}" } else { "?" }
}

fn result_text(migration: Migration, goal: Goal) -> Text {
  // Only an interrupt leaves a customer with no outcome. `Outcome` says why that isn't
  // `:interrupted`.
  outcome = migration.outcome else :interrupted
  match outcome {
    :at_target if migration.position?.start == goal.target => "already at the target"
    :at_target => "upgraded"
    :past_target => "past the target, left alone"
    :rolled_back => {
      failure = migration.failure else panic("a rollback follows a failure")
      "rolled back: {failure_text(failure, goal)}"
    }
    :blocked(_) => "rollback stopped at an irreversible step"
    :undo_failed(_) => "rollback failed"
    :disagrees(_) => "history disagrees, left alone"
    :unreadable(_) => "history can't be read"
    :changed_by_others => "changed by someone else"
    :gave_up(:busy) => "gave up: still busy"
    :gave_up(:no_reply) => "gave up: no reply"
    :held_back => "held back"
    :interrupted => "interrupted"
    :skipped => "skipped"
  }
}

// What happened, in order, and what's left to do.
fn repair_lines(migration: Migration, earlier: Repair?, goal: Goal) -> List<Text> {
  var lines = List<Text>()
  if to_report_as_earlier(earlier, migration, goal) is some(open) {
    lines.push("an earlier run didn't finish its rollback")
    lines.push(open.failure)
  } else if migration.failure is some(failure) {
    lines.push(failure_text(failure, goal))
  }

  if migration.unanswered is some(move) { lines.push(doubt_text(move, goal)) }
  if migration.outcome is some(outcome) and obstacle_text(outcome, goal) is some(obstacle) {
    lines.push(obstacle)
  }

  lines.push(advice(migration.outcome, to_save_at_end(earlier, migration, goal)))
  lines
}

fn doubt_text(move: Move, goal: Goal) -> Text {
  verb = match move.direction {
    :apply => "applied"
    :undo => "undone"
  }

  "a reply was lost, so {step_text(move.number, goal)} may or may not have been {verb}"
}

fn obstacle_text(outcome: Outcome, goal: Goal) -> Text? {
  match outcome {
    :blocked(number) => "{step_text(number, goal)} is irreversible"
    :undo_failed(failure) => "undoing {failure_text(failure, goal)}"
    :disagrees(disagreement) => disagreement_text(disagreement)
    :unreadable(reason) => "the history can't be read: {reason}"
    :changed_by_others => "someone else changed the history during this run"
    :at_target | :past_target | :rolled_back | :gave_up(_) | :held_back | :interrupted | :skipped =>
      none
  }
}

fn disagreement_text(disagreement: Disagreement) -> Text {
  entry = "history entry {disagreement.number} ({disagreement.recorded})"
  match disagreement.difference {
    :other_step(official) => "{entry} should be {official}"
    :other_sql => "{entry} ran other SQL than the official step"
    :past_last_step => "{entry} comes after the last official step"
  }
}

fn advice(outcome: Outcome?, open: Repair?) -> Text {
  if outcome is some(:disagrees(_)) {
    "to do: bring the schema and its history in line with the official steps, and run again"
  } else if outcome is some(:changed_by_others) {
    "to do: find out who, check the database, and run again"
  } else if open is some(repair) {
    "to do: fix the failure and run again, or restore version {repair.restore} by hand"
  } else {
    "to do: check the database and its history, and run again"
  }
}
