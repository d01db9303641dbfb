// Terms for the claims in board.stet.
part of board

spec fn misses_in(customers: [Customer], wave: Int) -> Int {
  customers.count(customer => customer.wave == wave and customer.migration.has_missed())
}

spec fn are_turns_of(turns: [List<Turn>], customers: [Customer], from_wave: Int) -> Bool {
  (every customer in customers { customer.wave < turns.size }) and every wave, listed in turns {
    wave < from_wave or every number: Size {
      listed.count(turn => turn.customer == number)
        == if is_in_wave(customers, number, wave) and is_unfinished(customers, number) {
          1
        } else {
          0
        }
    }
  }
}

// The wave with that index lists the customer. The index after the last is for those in no wave.
spec fn is_listed(customer: Customer, waves: [Wave]) -> Bool {
  if waves.get(customer.wave) is some(wave) {
    wave.customers.any(name => name == customer.name)
  } else {
    every wave in waves { not wave.customers.any(name => name == customer.name) }
  }
}

// The customer is skipped if there are names and its own isn't one. Otherwise it's yet to start.
spec fn starts_rightly(customer: Customer, only: Set<Text>?) -> Bool {
  if only is some(named) and not named.has(customer.name) {
    customer.migration == Migration.skipped()
  } else {
    customer.migration == Migration()
  }
}

spec fn is_in_wave(customers: [Customer], number: Int, wave: Int) -> Bool {
  customers.get(number) is some(customer) and customer.wave == wave
}

spec fn is_unfinished(customers: [Customer], number: Int) -> Bool {
  customers.get(number) is some(customer) and customer.migration.outcome is none
}

// Its rollback is unfinished, or a step is in doubt.
spec fn has_loose_end(customers: [Customer], number: Int) -> Bool {
  customers.get(number) is some(customer)
    and customer.migration.outcome is none
    and (customer.migration.failure is not none or customer.migration.unanswered is not none)
}
