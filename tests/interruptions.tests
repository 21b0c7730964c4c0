// What becomes of a probe whose attempt is interrupted, and of the probes behind it.

import recheck { Fault, Fixture, Pad, Queue, Retry, Revision }
import sim
import tasks

type Reading = good | poor | hangs

// A probe's readings, in order. The last one repeats.
type Script = List<Reading> where it.size >= 1

data Press { probe: Text, at: Duration }

port Bench {
  press(probe: Str) -> Reading
}

shared type FakeBench {
  opened: MonotonicTime,
  scripts: Map<Text, Script> = Map(),
  log: List<Press> = [],
}

FakeBench is Bench {
  fn press(edit self, probe: Str) -> Reading {
    script = @scripts.get(probe) else panic("each probe has a script")
    earlier = @log.count(press => press.probe == probe)
    @log.push(Press { probe, at: Clock.monotonic() - @opened })
    script[min(earlier, script.size - 1)]
  }
}

fn FakeBench.will_read(edit self, probe: Str, script: Script) { @scripts[probe] = script }

with Bench = FakeBench { opened: Clock.monotonic() }

fn check_contact(probe: Str) fails Fault {
  match Bench.press(probe) {
    :good => {}
    :poor => fail :poor_contact(900)
    :hangs => {
      _ = tasks.sleep(forever)
      fail :busy
    }
  }
}

// Queues a probe for each script, named P1, P2 and so on.
fn queue_of(scripts: [Script], retry: Retry = Retry {}) -> Queue {
  sim.set_max_delay(0ms)
  var fixture = Fixture(Revision([Pad { name: "gone", x: 0, y: 0 }]))
  for at, script in scripts {
    fixture.add_probe("P{at + 1}", ["gone"])
    Bench.will_read("P{at + 1}", script)
  }

  Queue(fixture, Revision([]), 0, probe => () => check_contact(probe.name), retry)
}

type Stop = watchdog | operator

fn run_until_stopped(edit queue: Queue, time: Duration, how: Stop) {
  match how {
    :watchdog => _ = tasks.within(time, () => queue.run())
    :operator => tasks.cancel_when(() => queue.run(), () => _ = tasks.sleep(time))
  }
}

fn presses() -> Text {
  Bench.log.map(press => "{press.probe} at {press.at}").join(", ")
}

fn lines(queue: Queue) -> List<Text> { queue.report().map(line => "{line}") }

test "a stuck probe is pressed once, and the probes behind it pass" {
  how = each(Stop.all)
  recheck.session(() => {
    var queue = queue_of([[:hangs], [:good], [:good]], Retry { first_delay: 10s, max_attempts: 2 })
    for _ in 0..6 { run_until_stopped(edit queue, 100ms, how) }
    expect presses() == "P1 at 0s, P2 at 100ms, P3 at 100ms"
    expect lines(queue) == [
      "P1: pending after 0 attempts",
      "P2: passed after 1 attempt",
      "P3: passed after 1 attempt",
    ]
  })
}

type Milliseconds = Int where 1 <= it <= 300
type Scripts = List<Script> where it.size <= 6

// A run can be held up by one probe, so there are as many runs as probes.
test "whichever probes hang, each is tried once before any is tried again" (
  scripts: Scripts,
  first_delay: Milliseconds,
  max_delay: Milliseconds,
  run_length: Milliseconds,
  how: Stop,
) {
  recheck.session(() => {
    var queue =
      queue_of(scripts, Retry { first_delay: first_delay * 1ms, max_delay: max_delay * 1ms })
    for _ in scripts { run_until_stopped(edit queue, run_length * 1ms, how) }
    expect Bench.log.first_items(scripts.size).map(press => press.probe)
      == queue.report().map(line => line.probe)
  })
}
