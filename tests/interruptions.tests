// What becomes of a probe whose attempt is interrupted, and of the probes behind it.

import recheck { Fixture, Pad, Queue, Retry, Revision }
import sim
import tasks

import ./fake_bench {
  Bench, FakeBench, Script, Stop, check_contact, lines, presses, run_until_stopped,
}

with Bench = FakeBench()

// Queues a probe for each script, named P1, P2 and so on.
fn queue_of(scripts: [Script], retry: Retry = Retry {}) -> Queue {
  sim.set_max_delay(0ms)
  var fixture = Fixture(Revision([Pad { name: "gone", x: 0, y: 0 }]))
  for at, script in scripts {
    fixture.add_probe("P{at + 1}", ["gone"])
    Bench.will_read("P{at + 1}", script)
  }

  Queue(fixture, Revision([]), 0, probe => () => check_contact(probe), retry)
}

test "a stuck probe is pressed once, and the probes behind it pass" {
  how = each(Stop.all)
  recheck.session(() => {
    var queue = queue_of([[:hangs], [:good], [:good]], Retry { first_delay: 10s, max_attempts: 2 })
    for _ in 0..6 { run_until_stopped(edit queue, 100ms, how) }
    expect presses() == "P1 at 0s, P2 at 100ms, P3 at 100ms"
    expect lines(queue) == [
      "P1: pending after 0 attempts",
      "P2: passed after 1 attempt",
      "P3: passed after 1 attempt",
    ]
  })
}

test "stuck probes take turns" {
  how = each(Stop.all)
  recheck.session(() => {
    var queue = queue_of([[:hangs], [:hangs], [:good]], Retry { first_delay: 1ms })
    for _ in 0..4 { run_until_stopped(edit queue, 100ms, how) }
    expect presses() == "P1 at 0s, P2 at 100ms, P3 at 200ms, P1 at 200ms, P2 at 300ms"
    expect lines(queue) == [
      "P1: pending after 0 attempts",
      "P2: pending after 0 attempts",
      "P3: passed after 1 attempt",
    ]
  })
}

test "an interruption keeps the last fault, and neither advances nor resets the doubling" {
  recheck.session(() => {
    var queue = queue_of([[:poor, :poor, :hangs, :poor]])
    run_until_stopped(edit queue, 3.5s, each(Stop.all))
    expect presses() == "P1 at 0s, P1 at 1s, P1 at 3s"
    expect lines(queue)
      == ["P1: pending after 2 attempts (last fault: poor contact, 900 milliohms)"]
    queue.run()
    expect presses() == "P1 at 0s, P1 at 1s, P1 at 3s, P1 at 4.5s, P1 at 8.5s, P1 at 16.5s"
    expect lines(queue) == ["P1: failed after 5 attempts (last fault: poor contact, 900 milliohms)"]
  })
}

test "the wait is capped, and interruptions don't use up a probe's only attempt" {
  how = each(Stop.all)
  retry = Retry { first_delay: 10s, max_delay: 2s, max_attempts: 1 }
  recheck.session(() => {
    var queue = queue_of([[:hangs, :hangs, :good]], retry)
    run_until_stopped(edit queue, 100ms, how)
    run_until_stopped(edit queue, 2.1s, how)
    queue.run()
    expect presses() == "P1 at 0s, P1 at 2.1s, P1 at 4.2s"
    expect lines(queue) == ["P1: passed after 1 attempt"]
  })
}

test "an interrupted probe and a retry that fall due together go in the order added" {
  recheck.session(() => {
    var queue = queue_of([[:hangs, :good], [:poor, :good]])
    run_until_stopped(edit queue, 500ms, each(Stop.all))
    queue.run()
    expect presses() == "P1 at 0s, P2 at 500ms, P1 at 1.5s, P2 at 1.5s"
    expect lines(queue) == [
      "P1: passed after 1 attempt",
      "P2: passed after 2 attempts (last fault: poor contact, 900 milliohms)",
    ]
  })
}

test "a cancel during the wait for a retry doesn't put it off" {
  recheck.session(() => {
    var queue = queue_of([[:poor, :good]])
    run_until_stopped(edit queue, 400ms, each(Stop.all))
    queue.run()
    expect presses() == "P1 at 0s, P1 at 1s"
  })
}

test "a run that ends before the wait is over presses nothing" {
  recheck.session(() => {
    var queue = queue_of([[:hangs, :good]])
    run_until_stopped(edit queue, 100ms, each(Stop.all))
    queue.run(500ms)
    expect presses() == "P1 at 0s" and Clock.monotonic() - Bench.opened == 600ms
    queue.run()
    expect presses() == "P1 at 0s, P1 at 1.1s"
  })
}

test "a run that's canceled before it starts changes no probe's turn" {
  recheck.session(() => {
    var queue = queue_of([[:good], [:good]])
    run_until_stopped(edit queue, 0s, :deadline)
    expect presses() == ""
    queue.run()
    expect presses() == "P1 at 0s, P2 at 0s"
  })
}

test "a handler that blocks past the deadline and fails waits from when it ended" {
  recheck.session(() => {
    var queue = queue_of([[:blocks, :good], [:good]])
    run_until_stopped(edit queue, 100ms, :deadline)
    queue.run()
    expect presses() == "P1 at 0s, P2 at 250ms, P1 at 1.25s"
    expect lines(queue) == ["P1: passed after 1 attempt", "P2: passed after 1 attempt"]
  })
}

test "a time limit inside a watchdog leaves room for a slow handler to finish" {
  recheck.session(() => {
    var queue = queue_of([[:hangs], [:slow], [:slow]])
    for _ in 0..3 { _ = tasks.within(100ms, () => queue.run(30ms)) }
    expect presses() == "P1 at 0s, P2 at 100ms, P3 at 160ms"
    expect lines(queue) == [
      "P1: pending after 0 attempts",
      "P2: passed after 1 attempt",
      "P3: passed after 1 attempt",
    ]
  })
}

type Milliseconds = Int where 1 <= it <= 300
type Scripts = List<Script> where it.size <= 6

// A run can be held up by one probe, so there are as many runs as probes.
test "whichever probes hang, each is tried once before any is tried again" (
  scripts: Scripts,
  first_delay: Milliseconds,
  max_delay: Milliseconds,
  run_length: Milliseconds,
  how: Stop,
) {
  recheck.session(() => {
    var queue =
      queue_of(scripts, Retry { first_delay: first_delay * 1ms, max_delay: max_delay * 1ms })
    for _ in scripts { run_until_stopped(edit queue, run_length * 1ms, how) }
    expect Bench.log.first_items(scripts.size).map(press => press.probe)
      == queue.report().map(line => line.probe)
  })
}
