// Notes when the fleet announces things.
import ./board { Customer }
import ./fleet { Announcer }
import ./halt { Halt }

pub shared type FakeAnnouncer {
  pub last_visits: Map<Text, MonotonicTime> = Map(),  // When each customer's last visit ended.
  pub halts: List<MonotonicTime> = [],
}

pub FakeAnnouncer is Announcer {
  fn visit_ended(edit self, customer: Customer) { @last_visits[customer.name] = Clock.monotonic() }
  fn halted(edit self, _cause: Halt) { @halts.push(Clock.monotonic()) }
  fn interrupted(self) {}
}
