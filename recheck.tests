import sim

import ./tests/fake_bench {
  Bench, FakeBench, Reading, Stop, check_contact, order, run_until_stopped,
}

with Bench = FakeBench()

const settling_time = 100ms
const three_tries = Retry { first_delay: 1s, max_delay: 1500ms, max_attempts: 3 }

// Of the four probes, "still" stays put, "gone" loses its pad, and the others' pads move.
fn sample_change() -> (Fixture, Revision) {
  names: List<Text> = ["left", "still", "right", "gone"]
  var fixture = Fixture(Revision(names.map(name => Pad { name, x: 0, y: 0 })))
  for name in names { fixture.add_probe(name, [name]) }
  revised = Revision([
    Pad { name: "left", x: -51, y: 0 },
    Pad { name: "still", x: 50, y: 50 },
    Pad { name: "right", x: 51, y: 0 },
  ])

  (fixture, revised)
}

fn sample_queue(retry: Retry = three_tries) -> Queue {
  (fixture, revised) = sample_change()
  Queue(fixture, revised, 50, probe => () => check_contact(probe, settling_time), retry)
}

fn summary(queue: Queue) -> Text {
  queue.report().map(line => "{line.probe} {line.outcome.name} {line.attempts}").join(", ")
}

// How long a probe waited between the end of each attempt and the start of the next.
fn waits_of(probe: Str) -> List<Duration> {
  times = Bench.log.filter(press => press.probe == probe).map(press => press.at)

  // A sleep may last a millisecond longer than it was asked to.
  List.filled_by(times.size - 1, i => (times[i + 1] - times[i] - settling_time).round_down(10ms))
}

test "queueing runs nothing" {
  session(() => {
    queue = sample_queue()
    expect summary(queue) == "left pending 0, right pending 0, gone pending 0"
    expect not queue.is_done() and order() == ""
  })
}

test "each handler is made once, and told which of its pads moved or were removed" {
  var (fixture, revised) = sample_change()
  fixture.add_probe("wide", ["right", "gone", "still", "left"])
  Bench.will_read("wide", [:busy, :good])
  var told = List<AffectedProbe>()
  session(() => {
    var queue = Queue(fixture, revised, 50, probe => {
      told.push(probe)
      () => check_contact(probe, settling_time)
    })

    queue.run()
  })

  expect told == [
    AffectedProbe { name: "left", moved: ["left"], removed: [] },
    AffectedProbe { name: "right", moved: ["right"], removed: [] },
    AffectedProbe { name: "gone", moved: [], removed: ["gone"] },
    AffectedProbe { name: "wide", moved: ["right", "left"], removed: ["gone"] },
  ]
  expect order() == "left right gone wide wide"
}

test "failed handlers are retried later, and settled probes never are" {
  Bench.will_read("left", [:busy, :good])
  Bench.will_read("gone", [:poor, :busy, :poor])
  report = session(() => {
    var queue = sample_queue()
    queue.run()
    expect queue.is_done()
    queue.run()
    copy queue.report()
  })

  expect order() == "left right gone left gone gone"
  expect report == [
    Recheck { probe: "left", outcome: :passed, attempts: 2, last_fault: :busy },
    Recheck { probe: "right", outcome: :passed, attempts: 1, last_fault: none },
    Recheck { probe: "gone", outcome: :failed, attempts: 3, last_fault: :poor_contact(900) },
  ]
}

test "the waits between attempts double up to the cap" {
  Bench.will_read("left", [:busy, :busy, :poor, :busy, :poor, :good])
  session(() => {
    var queue = sample_queue(Retry { first_delay: 1s, max_delay: 5s, max_attempts: 9 })
    queue.run()
  })

  expect waits_of("left") == [1s, 2s, 4s, 5s, 5s]
}

test "a retry that's very nearly due still waits" {
  sim.set_max_delay(0ms)
  Bench.will_read("gone", [:busy, :good])
  delay = each(1us, 1ms, 4ms)
  (fixture, revised) = sample_change()
  session(() => {
    retry = Retry { first_delay: delay }
    var queue = Queue(fixture, revised, 50, probe => () => check_contact(probe), retry)
    queue.run()
  })

  expect order() == "left right gone gone"
  expect delay <= Bench.log[3].at - Bench.log[2].at <= delay + 1ms
}

test "a queue that's given no retry settings makes five attempts" {
  Bench.will_read("left", [:poor])
  (fixture, revised) = sample_change()
  session(() => {
    var queue = Queue(fixture, revised, 50, probe => () => check_contact(probe, settling_time))
    queue.run()
    expect summary(queue) == "left failed 5, right passed 1, gone passed 1"
  })

  expect waits_of("left") == [1s, 2s, 4s, 8s]
}

test "an interrupted handler costs its probe no attempt" {
  session(() => {
    var queue = sample_queue(Retry { max_attempts: 1 })
    run_until_stopped(edit queue, 150ms)
    expect summary(queue) == "left passed 1, right pending 0, gone pending 0"
    queue.run()
    expect summary(queue) == "left passed 1, right passed 1, gone passed 1"
  })
}

// Answers in the same way whether or not its wait was cut short.
fn answer_with(fault: Fault?) fails Fault {
  _ = tasks.sleep(settling_time)
  if fault is some(reason) { fail reason }
}

test "no kind of fault is counted after a cancel" {
  fault = each(Fault.busy, Fault.poor_contact(900), Fault.other("no air"))
  (fixture, revised) = sample_change()
  session(() => {
    var queue =
      Queue(fixture, revised, 50, _ => () => answer_with(fault), Retry { max_attempts: 1 })
    run_until_stopped(edit queue, 150ms, each(Stop.all))
    expect summary(queue) == "left failed 1, right pending 0, gone pending 0"
    expect queue.report()[1].last_fault is none
  })
}

test "a pass is kept after a cancel, and no other attempt starts" {
  (fixture, revised) = sample_change()
  session(() => {
    var queue = Queue(fixture, revised, 50, _ => () => answer_with(none))
    run_until_stopped(edit queue, 150ms, each(Stop.all))
    expect summary(queue) == "left passed 1, right passed 1, gone pending 0"
  })
}

fn check_hastily(probe: AffectedProbe) fails Fault {
  tasks.limit_waits(settling_time / 2, () => check_contact(probe, settling_time))
}

test "a handler's own deadline isn't taken for a cancel" {
  (fixture, revised) = sample_change()
  session(() => {
    var queue = Queue(fixture, revised, 50, probe => () => check_hastily(probe), three_tries)
    queue.run()
    expect summary(queue) == "left failed 3, right failed 3, gone failed 3"
  })
}

// Fails unless every probe in a queue of its own passes.
fn check_with_inner_queue() fails Fault {
  var inner = sample_queue(Retry { max_attempts: 1 }) catch _ { panic("the sample is valid") }
  inner.run()
  if inner.report().any(line => line.outcome != :passed) { fail :other("an inner probe failed") }
}

test "a handler may run a queue of its own" {
  Bench.will_read("right", [:good, :poor, :good])
  (fixture, revised) = sample_change()
  session(() => {
    var queue = Queue(fixture, revised, 50, _ => () => check_with_inner_queue())
    queue.run()
    expect summary(queue) == "left passed 1, right passed 2, gone passed 1"
  })

  expect order() == List.filled(4, "left right gone").join(" ")
}

fn jam(probe: AffectedProbe) fails Fault {
  check_contact(probe)
  if probe.name == "right" { panic("the fixture jammed") }
}

test "a handler's panic reaches the caller, and isn't retried" {
  sim.allow_panics(1)
  (fixture, revised) = sample_change()
  expect tasks.isolated(() => session(() => {
    var queue = Queue(fixture, revised, 50, probe => () => jam(probe))
    queue.run()
  })) fails tasks.StopReport { reason: :panic, .. }

  expect order() == "left right"
}

test "a cancel ends the wait for a retry" {
  Bench.will_read("left", [:busy, :good])
  session(() => {
    var queue = sample_queue()
    start = Clock.monotonic()
    run_until_stopped(edit queue, 500ms, each(Stop.all))
    expect (Clock.monotonic() - start).round_down(10ms) == 500ms
    expect summary(queue) == "left pending 1, right passed 1, gone passed 1"
  })
}

test "with no time limit, a run waits as long as a retry needs" {
  Bench.will_read("left", [:busy, :good])
  year = 365 * 24h
  session(() => {
    var queue = sample_queue(Retry { first_delay: year, max_delay: year })
    queue.run()
    expect summary(queue) == "left passed 2, right passed 1, gone passed 1"
  })

  expect waits_of("left") == [year]
}

test "a time limit leaves probes pending, and lets the handler in hand finish" {
  Bench.will_read("right", [:poor])
  session(() => {
    var queue = sample_queue()
    queue.run(each(0s, -1s))
    expect order() == ""
    queue.run(150ms)
    expect summary(queue) == "left passed 1, right pending 1, gone pending 0"
    queue.run()
    expect summary(queue) == "left passed 1, right failed 3, gone passed 1"
  })
}

// A driver that blocks until the fixture answers lets no other task run.
test "a cancel gets through between handlers that never wait" {
  sim.set_max_delay(0ms)
  (fixture, revised) = sample_change()
  session(() => {
    var queue = Queue(fixture, revised, 50, _ => () => sim.block_core(settling_time))
    run_until_stopped(edit queue, 150ms, each(Stop.all))
    expect summary(queue) == "left passed 1, right passed 1, gone pending 0"
  })
}

test "short runs wait out their time, and don't bring a retry forward" {
  Bench.will_read("left", [:busy, :good])
  session(() => {
    var queue = sample_queue(Retry { first_delay: 10s }), run_count = 0
    while not queue.is_done() {
      queue.run(1s)
      run_count += 1
    }

    expect run_count == 11 and order() == "left right gone left"
  })
}

// The readings that come at once.
table Answer | reading: Reading {
  good       | :good
  poor       | :poor
  busy       | :busy
}

type Answers = List<Answer> where it.size <= 4
type Slice = Int where 0 <= it <= 2000

// What the spec says becomes of a probe with these answers, good ones after them, and three
// attempts.
fn expected_recheck(probe: Str, answers: [Answer]) -> Recheck {
  var last_fault: Fault? = none
  for attempts in 1..=3 {
    match answers.get(attempts - 1) else :good {
      :good => return Recheck { probe, outcome: :passed, attempts, last_fault }
      :poor => last_fault = :poor_contact(900)
      :busy => last_fault = :busy
    }
  }

  Recheck { probe, outcome: :failed, attempts: 3, last_fault }
}

test "however a run is sliced, each probe ends as its readings say" (
  scripts: [Answers; 3],
  slices: List<Slice>,
) {
  names = ["left", "right", "gone"]
  for at, name in names {
    Bench.will_read(name, scripts[at].map(answer => answer.reading) + [Reading.good])
  }

  report = session(() => {
    var queue = sample_queue()
    for slice in slices { queue.run(slice * 1ms) }
    queue.run()
    copy queue.report()
  })

  expect report == List.filled_by(3, at => expected_recheck(names[at], scripts[at]))
  expect report.all(line => Bench.log.count(press => press.probe == line.probe) == line.attempts)
  expect Bench.log.all(press => press.probe != "still")
}

// A simulation only loses the calls and replies of a port that waits, so this one stands in front
// of the bench.
port Meter {
  measure(probe: AffectedProbe) within 1m -> good | poor
}

type BenchMeter {}

BenchMeter is Meter {
  fn measure(self, probe: AffectedProbe) -> Meter.measure {
    if Bench.press(probe) == :good { :good } else { :poor }
  }
}

fn check_by_meter(probe: AffectedProbe) fails Fault {
  if tasks.sleep(settling_time) is not :woke { fail :busy }
  match Meter.measure(probe) {
    :good => {}
    :poor => fail :poor_contact(900)
    :timed_out | :canceled | :malformed | :cut_short(_) => fail :other("no answer")
  }
}

test "with a meter that loses calls and replies, every probe settles and no bad one passes"
    with Meter = BenchMeter {} {
  Bench.will_read("right", [:poor])
  (fixture, revised) = sample_change()
  report = simulate(() => session(() => {
    var queue = Queue(fixture, revised, 50, probe => () => check_by_meter(probe), three_tries)
    queue.run()
    copy queue.report()
  }))

  expect report.size == 3 and report.all(line => line.outcome != :pending and line.attempts <= 3)
  expect report[1].outcome == :failed
  expect report.all(line => Bench.log.count(press => press.probe == line.probe) <= line.attempts)
}
