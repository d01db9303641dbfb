// Databases in memory. Whatever test uses them also checks the rules at every request.
import ./driver { Change, Driver }
import ./history { Entry }
import ./samples { history_at }

pub data FakeDatabase { history: List<Entry> }

pub fn database_at(version: Size) -> FakeDatabase { FakeDatabase { history: history_at(version) } }

pub shared type FakeDriver { pub databases: Map<Text, FakeDatabase>, pub requests: List<Text> = [] }

pub FakeDriver is Driver {
  fn read_history(edit self, customer: Str) -> Driver.read_history {
    @requests.push("read")
    database = @databases.get(customer) else return :unreadable("no such database")
    :history(database.history)
  }

  fn change(edit self, customer: Str, change: Change) -> Driver.change {
    @requests.push("{change.direction.name} {change.step.name}")
    edit database = @databases.get(customer) else panic("a missing database was changed")

    // Nobody else changes these databases, so the worker always has to pick the right step.
    version = database.history.size
    expect database.history == history_at(version)
    expect change.fits(database.history)
    expect change.step.name == "s{version + 1}"

    database.history.push(Entry.of(change.step))
    :done
  }
}
