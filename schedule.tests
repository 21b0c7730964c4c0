const four_tries = Retry { first_delay: 1s, max_delay: 3s, max_attempts: 4 }

fn untried_schedule(probes: [Text], now: MonotonicTime) -> Schedule {
  Schedule(probes.map(untried), four_tries, now)
}

test "a probe that keeps failing waits longer each time, and then fails" {
  var now = Clock.monotonic(), delays = List<Duration>()
  var schedule = untried_schedule(["P1"], now)
  while schedule.next() is some(turn) {
    delays.push(turn.due - now)
    now = turn.due + 70ms  // The delay counts from the end of an attempt.
    schedule.count_attempt(turn, :busy, now)
  }

  expect delays == [0s, 1s, 2s, 3s]
  expect schedule.rechecks
    == [Recheck { probe: "P1", outcome: :failed, attempts: 4, last_fault: :busy }]
}

test "other probes go ahead of a retry, and ties go in the order queued" {
  now = Clock.monotonic()
  var schedule = untried_schedule(["P1", "P2", "P3"], now), order = List<Int>()
  faults: List<Fault?> = [:busy, none, :poor_contact(900), none, none]
  for fault in faults {
    turn = schedule.next() else panic("the schedule ended early")
    order.push(turn.position)
    schedule.count_attempt(turn, fault, now)
  }

  expect order == [0, 1, 2, 0, 2]
  expect schedule.next() is none and schedule.rechecks.all(recheck => recheck.outcome == :passed)
}

test "a turn that's taken out of order leaves the others in theirs" {
  now = Clock.monotonic()
  var schedule = untried_schedule(["P1", "P2", "P3", "P4", "P5"], now), order = List<Int>()
  schedule.count_attempt(Turn { position: 2, due: now }, none, now)
  schedule.postpone(Turn { position: 1, due: now }, now)
  while schedule.next() is some(turn) {
    order.push(turn.position)
    schedule.count_attempt(turn, none, now)
  }

  expect order == [0, 3, 4, 1]
}

test "a schedule with no probes has nothing to do" {
  expect untried_schedule([], Clock.monotonic()).next() is none
}

test "a resumed schedule keeps each wait and each overdue probe's place, on any clock" {
  start = Clock.monotonic()
  var schedule = untried_schedule(["P1", "P2", "P3", "P4"], start)
  schedule.count_attempt(Turn { position: 0, due: start }, :busy, start)
  schedule.count_attempt(Turn { position: 1, due: start }, none, start)
  schedule.count_attempt(Turn { position: 2, due: start }, :busy, start + 2s)
  lines = schedule.lines_at(start + 2.5s)
  expect lines.map(line => line.wait) == [-1.5s, 0s, 500ms, -2.5s]

  now = start + each(-24h, 0s, 24h)
  var resumed = Schedule(lines, four_tries, now), turns = List<(Int, Duration)>()
  expect resumed.rechecks == schedule.rechecks
  while resumed.next() is some(turn) {
    turns.push((turn.position, turn.due - now))
    resumed.count_attempt(turn, none, now)
  }

  expect turns == [(3, -2.5s), (0, -1.5s), (2, 500ms)]
}
