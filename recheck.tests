import sim

port Meter {
  measure(probe: Str) within 1m -> good | poor | busy
}

type Reading = good | poor | busy
data Call { probe: Text, at: MonotonicTime }

// Gives each probe its scripted readings in order, and good ones after those.
shared type FakeMeter { script: Map<Text, List<Reading>> = Map(), log: List<Call> = [] }

FakeMeter is Meter {
  fn measure(edit self, probe: Str) -> Meter.measure {
    earlier = @log.count(call => call.probe == probe)
    @log.push(Call { probe, at: Clock.monotonic() })
    readings = @script.get(probe) else return :good
    match readings.get(earlier) else :good {
      :good => :good
      :poor => :poor
      :busy => :busy
    }
  }
}

fn FakeMeter.will_read(edit self, probe: Str, readings: [Reading]) { @script[probe] = readings }

with Meter = FakeMeter {}

const settling_time = 100ms
const three_tries = Retry { first_delay: 1s, max_delay: 1500ms, max_attempts: 3 }

fn check_contact(probe: Str) fails Fault {
  if tasks.sleep(settling_time) is not :woke { fail :other("interrupted") }
  read_meter(probe)
}

fn read_meter(probe: Str) fails Fault {
  match Meter.measure(probe) {
    :good => {}
    :poor => fail :poor_contact(900)
    :busy => fail :busy
    :timed_out | :canceled | :malformed | :cut_short(_) => fail :other("no answer")
  }
}

// Of the four probes, "still" stays put, "gone" loses its pad, and the others' pads move.
fn sample_change() -> (Fixture, Revision) {
  names: List<Text> = ["left", "still", "right", "gone"]
  var fixture = Fixture(Revision(names.map(name => Pad { name, x: 0, y: 0 })))
  for name in names { fixture.add_probe(name, [name]) }
  revised = Revision([
    Pad { name: "left", x: -51, y: 0 },
    Pad { name: "still", x: 50, y: 50 },
    Pad { name: "right", x: 51, y: 0 },
  ])

  (fixture, revised)
}

fn sample_queue(retry: Retry = three_tries) -> Queue {
  (fixture, revised) = sample_change()
  Queue(fixture, revised, 50, probe => () => check_contact(probe.name), retry)
}

fn standings(queue: Queue) -> Text {
  queue.report().map(line => "{line.probe} {line.outcome.name} {line.attempts}").join(", ")
}

fn measured() -> Text { Meter.log.map(call => call.probe).join(" ") }

// How long a probe waited between the end of each attempt and the start of the next.
fn waits_of(probe: Str) -> List<Duration> {
  times = Meter.log.filter(call => call.probe == probe).map(call => call.at)

  // A sleep may last a millisecond longer than it was asked to.
  List.filled_by(times.size - 1, i => (times[i + 1] - times[i] - settling_time).round_down(10ms))
}

test "queueing runs nothing" {
  session(() => {
    queue = sample_queue()
    expect standings(queue) == "left pending 0, right pending 0, gone pending 0"
    expect not queue.is_done() and measured() == ""
  })
}

test "each handler is made once, and told which of its pads moved or were removed" {
  var (fixture, revised) = sample_change()
  fixture.add_probe("wide", ["right", "gone", "still", "left"])
  Meter.will_read("wide", [:busy])
  var told = List<AffectedProbe>()
  session(() => {
    var queue = Queue(fixture, revised, 50, probe => {
      told.push(probe)
      () => check_contact(probe.name)
    })

    queue.run()
  })

  expect told == [
    AffectedProbe { name: "left", moved: ["left"], removed: [] },
    AffectedProbe { name: "right", moved: ["right"], removed: [] },
    AffectedProbe { name: "gone", moved: [], removed: ["gone"] },
    AffectedProbe { name: "wide", moved: ["right", "left"], removed: ["gone"] },
  ]
  expect measured() == "left right gone wide wide"
}

test "failed handlers are retried later, and settled probes never are" {
  Meter.will_read("left", [:busy])
  Meter.will_read("gone", [:poor, :busy, :poor])
  report = session(() => {
    var queue = sample_queue()
    queue.run()
    expect queue.is_done()
    queue.run()
    copy queue.report()
  })

  expect measured() == "left right gone left gone gone"
  expect report == [
    Recheck { probe: "left", outcome: :passed, attempts: 2, last_fault: :busy },
    Recheck { probe: "right", outcome: :passed, attempts: 1, last_fault: none },
    Recheck { probe: "gone", outcome: :failed, attempts: 3, last_fault: :poor_contact(900) },
  ]
}

test "the waits between attempts double up to the cap" {
  Meter.will_read("left", [:busy, :busy, :poor, :busy, :poor])
  session(() => {
    var queue = sample_queue(Retry { first_delay: 1s, max_delay: 5s, max_attempts: 9 })
    queue.run()
  })

  expect waits_of("left") == [1s, 2s, 4s, 5s, 5s]
}

test "a retry that's very nearly due still waits" {
  sim.set_max_delay(0ms)
  Meter.will_read("gone", [:busy])
  delay = each(1us, 1ms, 4ms)
  (fixture, revised) = sample_change()
  session(() => {
    retry = Retry { first_delay: delay }
    var queue = Queue(fixture, revised, 50, probe => () => read_meter(probe.name), retry)
    queue.run()
  })

  expect measured() == "left right gone gone"
  expect delay <= Meter.log[3].at - Meter.log[2].at <= delay + 1ms
}

test "a queue that's given no retry settings makes five attempts" {
  Meter.will_read("left", List.filled(9, Reading.poor))
  (fixture, revised) = sample_change()
  session(() => {
    var queue = Queue(fixture, revised, 50, probe => () => check_contact(probe.name))
    queue.run()
    expect standings(queue) == "left failed 5, right passed 1, gone passed 1"
  })

  expect waits_of("left") == [1s, 2s, 4s, 8s]
}

test "an interrupted handler costs its probe no attempt" {
  session(() => {
    var queue = sample_queue(Retry { max_attempts: 1 })
    _ = tasks.within(150ms, () => queue.run())
    expect standings(queue) == "left passed 1, right pending 0, gone pending 0"
    queue.run()
    expect standings(queue) == "left passed 1, right passed 1, gone passed 1"
  })
}

type Interruption = deadline | cancel

fn interrupt_after(time: Duration, how: Interruption, work: fn()) {
  match how {
    :deadline => _ = tasks.within(time, work)
    :cancel => tasks.cancel_when(work, () => _ = tasks.sleep(time))
  }
}

// Answers in the same way whether or not its wait was cut short.
fn answer_with(fault: Fault?) fails Fault {
  _ = tasks.sleep(settling_time)
  if fault is some(reason) { fail reason }
}

test "no kind of fault is counted after a cancel" {
  fault = each(Fault.busy, Fault.poor_contact(900), Fault.other("no air"))
  (fixture, revised) = sample_change()
  session(() => {
    var queue =
      Queue(fixture, revised, 50, _ => () => answer_with(fault), Retry { max_attempts: 1 })
    interrupt_after(150ms, each(Interruption.all), () => queue.run())
    expect standings(queue) == "left failed 1, right pending 0, gone pending 0"
    expect queue.report()[1].last_fault is none
  })
}

test "a pass is kept after a cancel, and no other attempt starts" {
  (fixture, revised) = sample_change()
  session(() => {
    var queue = Queue(fixture, revised, 50, _ => () => answer_with(none))
    interrupt_after(150ms, each(Interruption.all), () => queue.run())
    expect standings(queue) == "left passed 1, right passed 1, gone pending 0"
  })
}

fn check_hastily(probe: Str) fails Fault {
  tasks.limit_waits(settling_time / 2, () => check_contact(probe))
}

test "a handler's own deadline isn't taken for a cancel" {
  (fixture, revised) = sample_change()
  session(() => {
    var queue = Queue(fixture, revised, 50, probe => () => check_hastily(probe.name), three_tries)
    queue.run()
    expect standings(queue) == "left failed 3, right failed 3, gone failed 3"
  })
}

// Fails unless every probe in a queue of its own passes.
fn check_with_inner_queue() fails Fault {
  var inner = sample_queue(Retry { max_attempts: 1 }) catch _ { panic("the sample is valid") }
  inner.run()
  if inner.report().any(line => line.outcome != :passed) { fail :other("an inner probe failed") }
}

test "a handler may run a queue of its own" {
  Meter.will_read("right", [:good, :poor])
  (fixture, revised) = sample_change()
  session(() => {
    var queue = Queue(fixture, revised, 50, _ => () => check_with_inner_queue())
    queue.run()
    expect standings(queue) == "left passed 1, right passed 2, gone passed 1"
  })

  expect measured() == List.filled(4, "left right gone").join(" ")
}

fn jam(probe: Str) fails Fault {
  read_meter(probe)
  if probe == "right" { panic("the fixture jammed") }
}

test "a handler's panic reaches the caller, and isn't retried" {
  sim.allow_panics(1)
  (fixture, revised) = sample_change()
  expect tasks.isolated(() => session(() => {
    var queue = Queue(fixture, revised, 50, probe => () => jam(probe.name))
    queue.run()
  })) fails tasks.StopReport { reason: :panic, .. }

  expect measured() == "left right"
}

test "a cancel ends the wait for a retry" {
  Meter.will_read("left", [:busy])
  session(() => {
    var queue = sample_queue()
    start = Clock.monotonic()
    interrupt_after(500ms, each(Interruption.all), () => queue.run())
    expect (Clock.monotonic() - start).round_down(10ms) == 500ms
    expect standings(queue) == "left pending 1, right passed 1, gone passed 1"
  })
}

test "with no time limit, a run waits as long as a retry needs" {
  Meter.will_read("left", [:busy])
  year = 365 * 24h
  session(() => {
    var queue = sample_queue(Retry { first_delay: year, max_delay: year })
    queue.run()
    expect standings(queue) == "left passed 2, right passed 1, gone passed 1"
  })

  expect waits_of("left") == [year]
}

test "a time limit leaves probes pending, and lets the handler in hand finish" {
  Meter.will_read("right", [:poor, :poor, :poor])
  session(() => {
    var queue = sample_queue()
    queue.run(each(0s, -1s))
    expect measured() == ""
    queue.run(150ms)
    expect standings(queue) == "left passed 1, right pending 1, gone pending 0"
    queue.run()
    expect standings(queue) == "left passed 1, right failed 3, gone passed 1"
  })
}

// A driver that blocks until the fixture answers gives no other task a turn.
test "a cancel gets through between handlers that never wait" {
  sim.set_max_delay(0ms)
  (fixture, revised) = sample_change()
  session(() => {
    var queue = Queue(fixture, revised, 50, _ => () => sim.block_core(settling_time))
    interrupt_after(150ms, each(Interruption.all), () => queue.run())
    expect standings(queue) == "left passed 1, right passed 1, gone pending 0"
  })
}

test "short runs wait out their time, and don't bring a retry forward" {
  Meter.will_read("left", [:busy])
  session(() => {
    var queue = sample_queue(Retry { first_delay: 10s }), run_count = 0
    while not queue.is_done() {
      queue.run(1s)
      run_count += 1
    }

    expect run_count == 11 and measured() == "left right gone left"
  })
}

type Script = List<Reading> where it.size <= 4
type Slice = Int where 0 <= it <= 2000

// What the spec says becomes of a probe with these readings and three attempts.
fn expected_recheck(probe: Str, readings: [Reading]) -> Recheck {
  var last_fault: Fault? = none
  for attempts in 1..=3 {
    match readings.get(attempts - 1) else :good {
      :good => return Recheck { probe, outcome: :passed, attempts, last_fault }
      :poor => last_fault = :poor_contact(900)
      :busy => last_fault = :busy
    }
  }

  Recheck { probe, outcome: :failed, attempts: 3, last_fault }
}

test "however a run is sliced, each probe ends as its readings say" (
  scripts: [Script; 3],
  slices: List<Slice>,
) {
  names = ["left", "right", "gone"]
  for at, name in names { Meter.will_read(name, scripts[at]) }
  report = session(() => {
    var queue = sample_queue()
    for slice in slices { queue.run(slice * 1ms) }
    queue.run()
    copy queue.report()
  })

  expect report == List.filled_by(3, at => expected_recheck(names[at], scripts[at]))
  expect report.all(line => Meter.log.count(call => call.probe == line.probe) == line.attempts)
  expect Meter.log.all(call => call.probe != "still")
}

test "with a meter that loses calls and replies, every probe settles and no bad one passes" {
  Meter.will_read("right", [:poor, :poor, :poor])
  report = simulate(() => session(() => {
    var queue = sample_queue()
    queue.run()
    copy queue.report()
  }))

  expect report.size == 3 and report.all(line => line.outcome != :pending and line.attempts <= 3)
  expect report[1].outcome == :failed
  expect report.all(line => Meter.log.count(call => call.probe == line.probe) <= line.attempts)
}
