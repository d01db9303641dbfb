// What one run is asked to do.
import ./migration { Goal }
import ./plan { Server, Wave }

// `only` holds the names that were given with --only, and is none if there were none.
pub data Rollout {
  goal: Goal,
  servers: List<Server>,
  waves: List<Wave> = [],
  only: Set<Text>? = none,
}

pub fn Rollout.skips(self, customer: Str) -> Bool {
  @only is some(named) and not named.has(customer)
}
