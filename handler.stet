// Keeps each handler with the probe that it was made for. A proof can't tell one function from
// another, so only this module can store a handler or call a stored one.

import ./fixture { AffectedProbe }
import ./outcome { Fault }

// Rechecks one probe, and returns if it passed. It may use its writer's ports, and wait.
pub type Handler = later fn() fails Fault

pub type StoredHandler { pub readonly made_for: ProofOnly<AffectedProbe>, handler: Handler }

pub fn StoredHandler.new(
  probe: AffectedProbe,
  handler_for: fn(AffectedProbe) -> Handler,
) -> StoredHandler {
  claim result.made_for == probe
  claim before ask_for_handler(told, _) { told == probe }
  claim ask_for_handler.calls.size == 1

  StoredHandler { made_for: proof_only(probe), handler: ask_for_handler(probe, handler_for) }
}

// A claim can't name a parameter's calls, so it names this function's.
fn ask_for_handler(probe: AffectedProbe, handler_for: fn(AffectedProbe) -> Handler) -> Handler {
  handler_for(probe)
}

// Calls the handler for the named probe, which has to be the one that it was made for.
pub fn StoredHandler.call(self, probe: ProofOnly<Text>) fails Fault {
  proved require @made_for.name == probe

  @handler()
}
