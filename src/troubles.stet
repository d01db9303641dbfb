// A script of things that go wrong, for rehearsing with the stand-in driver.
import json { Json }
import tasks
import time
import ./driver { Change, Driver, Timing }
import ./plan { Plan }

type Request = read | apply | undo

type Effect =
  | busy  // The request waits out its lock timeout.
  | error(Text)
  | slow(time.Milliseconds)
  | lost_request
  | lost_reply

// With no `step` it hits any step, and with no `times` it never stops.
data Trouble { on: Request, step: Text? = none, effect: Effect, times: Size? = none }
  where on is not :read or step is none, "a read has no step"

Trouble is Json

pub type Script { by_customer: Map<Text, List<Trouble>> = Map() }

pub fn Script.empty() -> Script { Script {} }

pub data UnknownName { kind: plan.Kind, name: Text }

UnknownName is Shown {
  fn text(self) -> LogLine { "the plan has no {@kind.name} {@name}" }
}

// A misspelled name is refused, or the rehearsal would go better than it was meant to.
pub fn parse(source: [u8], official: Plan) -> Script {
  by_customer = json.decode_strict<Map<Text, List<Trouble>>>(source)
  customers = Set.of(official.customers())
  for name, troubles in by_customer {
    if not customers.has(name) { fail UnknownName { kind: :customer, name } }
    for trouble in troubles {
      if trouble.step is some(step) and not official.steps.any(known => known.name == step) {
        fail UnknownName { kind: :step, name: step }
      }
    }
  }

  Script { by_customer }
}

// Uses up the first trouble that fits the request.
fn Script.next_effect(edit self, customer: Str, request: Request, step: Text?) -> Effect? {
  edit troubles = @by_customer.get(customer) else return none
  for edit trouble in troubles {
    fits = trouble.on == request and (trouble.step is none or trouble.step == step)
    if fits and trouble.times != 0 {
      if trouble.times is some(times) { trouble.times = times - 1 }
      return trouble.effect
    }
  }

  none
}

pub shared port Troubles = Script { next_effect }

// Passes each request on to the driver around it, unless the script has a trouble for it.
pub data Troubled {}

pub Troubled is Driver {
  fn read_history(self, customer: Str, timing: Timing) -> Driver.read_history {
    effect = Troubles.next_effect(customer, :read, none)
    if not delay_request(effect, timing) { return :canceled }
    match effect {
      some(:busy) => :busy
      some(:error(reason)) => :unreadable(reason)
      some(:lost_request | :lost_reply) => {
        _ = tasks.sleep(timing.deadline - Clock.monotonic())
        :canceled
      }
      some(:slow(_)) | none => Driver.read_history(customer, timing)
    }
  }

  fn change(self, customer: Str, change: Change, timing: Timing) -> Driver.change {
    request: Request = if change.direction is :apply { :apply } else { :undo }
    effect = Troubles.next_effect(customer, request, change.step.name)
    if not delay_request(effect, timing) { return :lost }
    match effect {
      some(:busy) => :busy
      some(:error(reason)) => :failed(reason)
      some(:lost_request) => :lost
      some(:lost_reply) => {
        _ = Driver.change(customer, change, timing)
        :lost
      }
      some(:slow(_)) | none => Driver.change(customer, change, timing)
    }
  }
}

// Takes as long as the effect says. Returns false if the request's deadline came first.
fn delay_request(effect: Effect?, timing: Timing) -> Bool {
  delay: Duration = match effect {
    some(:busy) => timing.lock_timeout
    some(:slow(duration)) => duration
    some(:error(_) | :lost_request | :lost_reply) | none => return true
  }

  tasks.sleep(delay) is :woke and Clock.monotonic() < timing.deadline
}
