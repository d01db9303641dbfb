// Which signals interrupt a run, and which of them counts as the second.
import sockets
import unix { SignalKind }

// Runs `work`, and gives it a function that waits for the next interrupt, or returns none if it's
// canceled.
pub fn receive_during<R: Owned>(work: fn(concurrent fn() -> SignalKind?) -> R) -> R {
  sockets.receive_signals([:int, :term, :hup], signals => work(() => signals.next()))
}

// A hangup mustn't end the program after `receive_during`, either, or the report would be lost.
pub fn survive_hangups<R>(work: fn() -> R) -> R { sockets.ignore_signals([:hup], work) }

// Calls `after_first` at the first interrupt, and returns at the second. A hangup is never the
// second, since one lost terminal sends several.
pub fn wait_for_second(wait_for_interrupt: fn() -> SignalKind?, after_first: fn()) {
  if wait_for_interrupt() is none { return }
  after_first()
  while wait_for_interrupt() is some(:hup) {}
}
