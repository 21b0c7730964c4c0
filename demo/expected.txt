After 100 ms:
  P2: pending after 1 attempt (last fault: the fixture was busy)
  P3: passed after 1 attempt
  P4: pending after 1 attempt (last fault: poor contact, 2400 milliohms)
At the end:
  P2: passed after 2 attempts (last fault: the fixture was busy)
  P3: passed after 1 attempt
  P4: failed after 4 attempts (last fault: poor contact, 2400 milliohms)
