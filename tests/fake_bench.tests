// The pretend bench that the tests of a queue share. A file gets a new one for each of its tests by
// saying `with Bench = FakeBench()`.

import recheck { AffectedProbe, Fault, Queue }
import sim
import tasks

// What a press finds. `slow` passes after 60 ms, `hangs` waits until it's interrupted, and `blocks`
// fails after 250 ms in which no other task can run.
pub type Reading = good | slow | poor | busy | hangs | blocks

// A probe's readings, in order. The last one repeats, and a probe with no script is always good.
pub type Script = List<Reading> where it.size >= 1

// `moved` has the pads that the handler was told of, and `at` counts from when the bench opened.
pub data Press { probe: Text, moved: List<Text>, at: Duration }

pub port Bench {
  // This doesn't wait, so a press is logged even if it's wrongly made after a stop.
  press(probe: AffectedProbe) -> Reading
}

pub shared type FakeBench {
  pub readonly opened: MonotonicTime,
  pub readonly log: List<Press> = [],
  scripts: Map<Text, Script> = Map(),
}

pub fn FakeBench.new() -> FakeBench { FakeBench { opened: Clock.monotonic() } }

pub FakeBench is Bench {
  fn press(edit self, probe: AffectedProbe) -> Reading {
    earlier = @log.count(press => press.probe == probe.name)
    @log.push(Press { probe: probe.name, moved: probe.moved, at: Clock.monotonic() - @opened })
    script = @scripts.get(probe.name) else return :good
    script[min(earlier, script.size - 1)]
  }
}

pub fn FakeBench.will_read(edit self, probe: Str, script: Script) { @scripts[probe] = script }

// Makes every probe good, and starts the log and its times again.
pub fn FakeBench.reset(edit self) { self = FakeBench() }

// This tells the helpers below which fake `Bench.log` belongs to.
with Bench = FakeBench()

// The tests' handler. It presses the probe, lets it settle, and then does what the reading says.
pub fn check_contact(probe: AffectedProbe, settling_time: Duration = 0s) fails Fault {
  reading = Bench.press(probe)
  if settling_time > 0s { wait_or_fail(settling_time) }
  match reading {
    :good => {}
    :slow => wait_or_fail(60ms)
    :poor => fail :poor_contact(900)
    :busy => fail :busy
    :hangs => wait_or_fail(forever)
    :blocks => {
      sim.block_core(250ms)
      fail :busy
    }
  }
}

fn wait_or_fail(time: Duration) fails Fault {
  if tasks.sleep(time) is not :woke { fail :busy }
}

pub type Stop = deadline | cancel

pub fn run_until_stopped(edit queue: Queue, time: Duration, how: Stop = :deadline) {
  match how {
    :deadline => _ = tasks.within(time, () => queue.run())
    :cancel => tasks.cancel_when(() => queue.run(), () => _ = tasks.sleep(time))
  }
}

// The presses so far, as in "P1 P2".
pub fn order() -> Text { Bench.log.map(press => press.probe).join(" ") }

// The same with their times, as in "P1 at 0s, P2 at 100ms".
pub fn presses() -> Text {
  Bench.log.map(press => "{press.probe} at {press.at}").join(", ")
}

pub fn lines(queue: Queue) -> List<Text> { queue.report().map(line => "{line}") }
