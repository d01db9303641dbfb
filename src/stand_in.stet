// The stand-in driver. A customer's database is the file NAME.json, which holds only its history.
// No SQL is run.
import backoff
import file_details
import io
import json { Json }
import semaphore { Semaphore, with_permit }
import tasks
import ./driver { Change, Driver, Timing }
import ./history { Entry }

data Database { history: List<Entry> }

Database is Json

// Each request holds a few files open. With many jobs they'd run out, and good steps would fail.
const max_requests_on_disk = 16

pub shared port DiskTurns = Semaphore

pub fn disk_turns() -> Semaphore { Semaphore(max_requests_on_disk) }

pub data StandIn { folder: Path }

pub StandIn is Driver {
  fn read_history(self, customer: Str, _timing: Timing) -> Driver.read_history {
    recorded = with_permit(DiskTurns, () => @load_committed(customer)) catch e {
      return if tasks.is_canceled() { :canceled } else { :unreadable("{e}") }
    }

    :history(recorded)
  }

  fn change(self, customer: Str, change: Change, timing: Timing) -> Driver.change {
    @commit_when_unlocked(customer, change, timing.lock_timeout) catch e {
      if tasks.is_canceled() { return :lost }
      return match e {
        OtherHistory(other) => :other_history(other.recorded)
        Link(link) => :unreadable("{link}")
        io.Error(error) if error.reason is :busy => :busy
        else => if @is_unchanged(customer, change) { :failed("{e}") } else { :lost }
      }
    }

    :done
  }
}

data Link { file: Path }

Link is Shown {
  fn text(self) -> LogLine { "{@file} is a symbolic link" }
}

// Fails for a symbolic link, which may lead to another customer's database.
fn StandIn.file(self, customer: Str) -> Path {
  file: Path = "{@folder}/{customer}.json"
  if file_details.metadata(file, follow: false)?.kind is some(:link) { fail Link { file } }
  file
}

fn StandIn.load(self, customer: Str) -> List<Entry> {
  json.decode_strict<Database>(io.read(@file(customer))).history
}

// A save that was cut short may have left a history that a power cut would still take back.
fn StandIn.load_committed(self, customer: Str) -> List<Entry> {
  recorded = @load(customer)
  io.sync(@folder)
  recorded
}

data OtherHistory { recorded: List<Entry> }

// Waits for the lock without a turn on the disk, or locked databases would hold up all the others.
fn StandIn.commit_when_unlocked(self, customer: Str, change: Change, lock_timeout: Duration) {
  give_up_at = Clock.monotonic() + lock_timeout
  var attempts = 0
  loop {
    with_permit(DiskTurns, () => @commit(customer, change)) catch io.Error(error) {
      time_left = give_up_at - Clock.monotonic()
      if error.reason is not :busy or time_left <= 0s { fail error }
      attempts += 1
      pause = min(backoff.delay_after(attempts, 10ms, 250ms), time_left)
      if tasks.sleep(pause) is not :woke { fail error }
      continue
    }

    return
  }
}

// Fails with `busy` at once if the database is locked.
fn StandIn.commit(self, customer: Str, change: Change) {
  file = @file(customer)
  io.update(file, wait: 0s, contents => {
    var database = json.decode_strict<Database>(contents else fail io.error(file, :missing))
    if not change.fits(database.history) { fail OtherHistory { recorded: database.history } }
    match change.direction {
      :apply => database.history.push(Entry.of(change.step))
      :undo => database.history.truncate(change.earlier.size)
    }

    (json.pretty(json.encode(database)) + "\n").into_bytes()
  })
}

// A save that reports an error may still have replaced the file.
fn StandIn.is_unchanged(self, customer: Str, change: Change) -> Bool {
  recorded = @load(customer) catch _ { return false }
  change.fits(recorded)
}
