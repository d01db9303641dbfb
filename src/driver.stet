// What the worker asks of the customers' databases.
import ./history { Entry }
import ./plan { Step }

pub type Direction = apply | undo

// A request to run a step's `up` or its `down`. `earlier` holds the official steps before it.
pub data Change { direction: Direction, step: Step, earlier: [Step] }

// Whether the database's history is the one that this change was chosen for.
pub fn Change.fits(self, recorded: [Entry]) -> Bool {
  var expected = @earlier.map(step => Entry.of(step))
  if @direction is :undo { expected.push(Entry.of(@step)) }
  recorded == expected
}

// The version that this change was chosen for, and the one that it leads to.
pub spec fn Change.version_before(self) -> Int {
  if @direction is :apply { @earlier.size } else { @earlier.size + 1 }
}

pub spec fn Change.version_after(self) -> Int {
  if @direction is :apply { @earlier.size + 1 } else { @earlier.size }
}

// A request that can't get its locks within `lock_timeout` does nothing, and answers `busy`.
// By `deadline`, the database has either finished the request or dropped it for good.
pub data Timing { lock_timeout: Duration, deadline: MonotonicTime }

pub port Driver {
  read_history(customer: Str, timing: Timing) within forever
    -> history(List<Entry>) | busy | unreadable(Text)

  // Runs the SQL and updates the history in one transaction, if the change fits the history.
  // Otherwise it does nothing, and answers with the history that it found. SQL that has failed
  // leaves nothing behind. `lost` means that the driver can't tell what happened, and `unreadable`
  // that it did nothing, because the database can no longer be read.
  change(customer: Str, change: Change, timing: Timing) keeps within forever
    -> done | busy | failed(Text) | other_history(List<Entry>) | unreadable(Text) | lost
}
