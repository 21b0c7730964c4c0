port Meter {
  measure(probe: Str) within 1m -> good | poor | busy
}

type Reading = good | poor | busy
data Call { probe: Text, at: MonotonicTime }

// Gives each probe its scripted readings in order, and good ones after those.
shared type FakeMeter { script: Map<Text, List<Reading>> = Map(), log: List<Call> = [] }

FakeMeter is Meter {
  fn measure(edit self, probe: Str) -> Meter.measure {
    earlier = @log.count(call => call.probe == probe)
    @log.push(Call { probe, at: Clock.monotonic() })
    readings = @script.get(probe) else return :good
    match readings.get(earlier) else :good {
      :good => :good
      :poor => :poor
      :busy => :busy
    }
  }
}

fn FakeMeter.will_read(edit self, probe: Str, readings: [Reading]) { @script[probe] = readings }

with Meter = FakeMeter {}

const settling_time = 100ms
const three_tries = Retry { first_delay: 1s, max_delay: 1500ms, max_attempts: 3 }

fn check_contact(probe: Str) fails Fault {
  if tasks.sleep(settling_time) is not :woke { fail :other("interrupted") }
  match Meter.measure(probe) {
    :good => {}
    :poor => fail :poor_contact(900)
    :busy => fail :busy
    :timed_out | :canceled | :malformed | :cut_short(_) => fail :other("no answer")
  }
}

// Of the four probes, "still" stays put, "gone" loses its pad, and the others' pads move.
fn sample_queue(retry: Retry = three_tries) -> Queue {
  names: List<Text> = ["left", "still", "right", "gone"]
  var fixture = Fixture(Revision(names.map(name => Pad { name, x: 0, y: 0 })))
  for name in names { fixture.add_probe(name, [name]) }
  revised = Revision([
    Pad { name: "left", x: -51, y: 0 },
    Pad { name: "still", x: 50, y: 50 },
    Pad { name: "right", x: 51, y: 0 },
  ])

  Queue(fixture, revised, 50, probe => () => check_contact(probe.name), retry)
}

fn standings(queue: Queue) -> Text {
  queue.report().map(line => "{line.probe} {line.outcome.name} {line.attempts}").join(", ")
}

fn measured() -> Text { Meter.log.map(call => call.probe).join(" ") }

test "queueing runs nothing" {
  session(() => {
    queue = sample_queue()
    expect standings(queue) == "left pending 0, right pending 0, gone pending 0"
    expect not queue.is_done() and measured() == ""
  })
}

test "failed handlers are retried later, and settled probes never are" {
  Meter.will_read("left", [:busy])
  Meter.will_read("gone", [:poor, :busy, :poor])
  report = session(() => {
    var queue = sample_queue()
    queue.run()
    expect queue.is_done()
    queue.run()
    copy queue.report()
  })

  expect measured() == "left right gone left gone gone"
  expect report == [
    Recheck { probe: "left", outcome: :passed, attempts: 2, last_fault: :busy },
    Recheck { probe: "right", outcome: :passed, attempts: 1, last_fault: none },
    Recheck { probe: "gone", outcome: :failed, attempts: 3, last_fault: :poor_contact(900) },
  ]
}

test "the waits between attempts double up to the cap" {
  Meter.will_read("left", [:busy, :busy, :poor, :busy, :poor])
  session(() => {
    var queue = sample_queue(Retry { first_delay: 1s, max_delay: 5s, max_attempts: 9 })
    queue.run()
  })

  times = Meter.log.filter(call => call.probe == "left").map(call => call.at)
  waits = List.filled_by(times.size - 1, i => times[i + 1] - times[i] - settling_time)

  // A sleep may last a millisecond longer than it was asked to.
  expect waits.map(wait => wait.round_down(10ms)) == [1s, 2s, 4s, 5s, 5s]
}

test "an interrupted handler costs its probe no attempt" {
  session(() => {
    var queue = sample_queue(Retry { max_attempts: 1 })
    _ = tasks.within(150ms, () => queue.run())
    expect standings(queue) == "left passed 1, right pending 0, gone pending 0"
    queue.run()
    expect standings(queue) == "left passed 1, right passed 1, gone passed 1"
  })
}

test "a cancel ends the wait for a retry" {
  Meter.will_read("left", [:busy])
  session(() => {
    var queue = sample_queue()
    start = Clock.monotonic()
    _ = tasks.within(500ms, () => queue.run())
    expect (Clock.monotonic() - start).round_down(10ms) == 500ms
    expect standings(queue) == "left pending 1, right passed 1, gone passed 1"
  })
}
