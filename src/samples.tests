// Steps, histories and other inputs for the tests.
import tasks
import unix { SignalKind }
import ./history { Entry }
import ./migration { Migration }
import ./plan { Step }

// Makes the steps s1, s2 and so on, of which those with the listed numbers are irreversible.
pub fn sample_steps(count: Size, irreversible: [Int] = []) -> List<Step> {
  List.filled_by(count, index => {
    (name, up) = ("s{index + 1}", "up {index + 1}")
    if irreversible.has(index + 1) {
      Step { name, up, is_irreversible: true }
    } else {
      Step { name, up, down: "down {index + 1}" }
    }
  })
}

// The history of a database that has had that many of the sample steps.
pub fn history_at(version: Size) -> List<Entry> {
  List.filled_by(version, index => Entry { name: "s{index + 1}", sql: "up {index + 1}" })
}

// Waits for an interrupt that never comes.
pub fn no_interrupt() -> SignalKind? {
  _ = tasks.sleep(forever)
  none
}

// For a test that keeps no record of repairs.
pub fn save_nothing(_customer: Str, _migration: Migration) {}

// The steps of the demo.
pub const invoice_steps: List<Step> = [
  Step {
    name: "create_invoices",
    up: "CREATE TABLE invoices (id int, total real)",
    down: "DROP TABLE invoices",
  },
  Step {
    name: "add_cents",
    up: "ALTER TABLE invoices ADD cents int",
    down: "ALTER TABLE invoices DROP cents",
  },
  Step { name: "drop_total", up: "ALTER TABLE invoices DROP total", is_irreversible: true },
  Step {
    name: "add_number",
    up: "ALTER TABLE invoices ADD number text",
    down: "ALTER TABLE invoices DROP number",
  },
  Step {
    name: "unique_number",
    up: "CREATE UNIQUE INDEX by_number ON invoices (number)",
    down: "DROP INDEX by_number",
  },
]
