// Why an attempt fails, and how a probe's recheck stands.

import json { Json }

// What a handler fails with. poor_contact holds the resistance that was measured, in milliohms, and
// other is for anything else, such as a meter that didn't answer. Each uses up an attempt.
pub type Fault = poor_contact(Int) | busy | other(Text)

// A record holds a fault's parts, since its text wouldn't tell `busy` from an `other`.
Fault is Json

Fault is Shown {
  fn text(self) -> Text {
    match self {
      :poor_contact(milliohms) => "poor contact, {milliohms} milliohms"
      :busy => "the fixture was busy"
      :other(reason) => reason
    }
  }
}

pub type Outcome = passed | failed | pending

// One line of a report. A probe that passed on a retry keeps its last_fault, since a contact that
// only works sometimes is worth a look.
pub data Recheck { probe: Text, outcome: Outcome, attempts: Int, last_fault: Fault? }

Recheck is Shown {
  fn text(self) -> Text {
    line = "{@probe}: {@outcome.name} after {@attempts.with_noun("attempt", "attempts")}"
    if @last_fault is some(fault) { "{line} (last fault: {fault})" } else { line }
  }
}
