fn line(outcome: Outcome, attempts: Int, last_fault: Fault?) -> Text {
  "{Recheck { probe: "P1", outcome, attempts, last_fault }}"
}

test line {
  :pending, 0, none             => "P1: pending after 0 attempts"
  :passed, 2, :busy             => "P1: passed after 2 attempts (last fault: the fixture was busy)"
  :pending, 1, :other("no air") => "P1: pending after 1 attempt (last fault: no air)"
  :failed, 1, :poor_contact(9)  => "P1: failed after 1 attempt (last fault: poor contact, 9 milliohms)"
}
