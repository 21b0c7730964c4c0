// Stops runs whose handlers block. This needs the real clock, since on the simulated one a stop
// takes no time to get from one task to another.

import random
import recheck { Fault, Fixture, Pad, Queue, Recheck, Retry, Revision }
import sockets
import tasks
import unix { Process, ProcessControl }

type Stop = deadline | cancel | race | timer_first | nested_race | relay | ctrl_c

// Each press takes `length`, except for press number `stopped_in`. That one blocks for
// `last_length`, which takes it past the stop. If the fixture `refuses`, it does so from then on.
data Trial {
  stop: Stop,
  stop_after: Duration,
  length: Duration,
  stopped_in: Int,
  last_length: Duration,
  refuses: Bool,
  // Whether each handler waits a moment before it blocks.
  settles: Bool = false,
  // How many queues are run at once, under the one stop. Their presses are counted together.
  queues: Int = 1,
}

const probe_count = 500
const stop_button = tasks.Notify.new()

data Wrong { what: Text, trial: Trial }

Wrong is Shown {
  fn text(self) -> Text { "{@what}, in {@trial}" }
}

shared port Bench = BenchLog { press, pass, presses, passes }

type BenchLog { press_count: Int = 0, passed: List<Text> = [] }

// Returns how many presses there have been, with this one.
fn BenchLog.press(edit self) -> Int {
  @press_count += 1
  @press_count
}

fn BenchLog.pass(edit self, probe: Text) { @passed.push(probe) }
fn BenchLog.presses(self) -> Int { @press_count }
fn BenchLog.passes(self) -> List<Text> { @passed }

fn check_contact(probe: Text, trial: Trial) fails Fault {
  number = Bench.press()
  if trial.settles and tasks.sleep(1ms) is not :woke { fail :busy }
  if number == trial.stopped_in {
    Timer.block_core(trial.last_length / 2)
    if trial.stop == :ctrl_c { press_ctrl_c() }
    Timer.block_core(trial.last_length / 2)
  }

  if trial.refuses and number >= trial.stopped_in { fail :busy }
  if number != trial.stopped_in { Timer.block_core(trial.length) }
  Bench.pass(probe)
}

fn press_ctrl_c() {
  if ProcessControl.signal(Process.pid(), :int) is not :done { panic("couldn't send Ctrl-C") }
}

fn recheck_all(fixture: Fixture, revised: Revision, trial: Trial) -> List<Recheck> {
  recheck.session(() => {
    retry = Retry { max_attempts: 1 }
    var queue = Queue(fixture, revised, 50, probe => () => check_contact(probe.name, trial), retry)
    queue.run()
    copy queue.report()
  })
}

fn until_stopped(
  stop: Stop,
  time: Duration,
  work: concurrent fn() -> List<Recheck>,
) -> List<Recheck> {
  match stop {
    :deadline => tasks.limit_waits(time, work)
    :cancel => tasks.cancel_when(work, () => _ = tasks.sleep(time))
    :race => tasks.race(work, () => tasks.sleep(time)).0
    // A race's last side starts first, so this timer isn't set until the run gives way.
    :timer_first => tasks.race(() => tasks.sleep(time), work).1
    :nested_race =>
      tasks.race(work, () => in_a_race(() => in_a_race(() => _ = tasks.sleep(time)))).0
    :relay => tasks.cancel_when(
      () => tasks.cancel_when(work, () => _ = stop_button.wait()),
      () => press_button_after(time),
    )
    :ctrl_c => sockets.until_signal([:int], 5s, work).0
  }
}

fn in_a_race(side: concurrent fn()) { _ = tasks.race(() => tasks.sleep(forever), side) }

fn press_button_after(time: Duration) {
  _ = tasks.sleep(time)
  stop_button.wake_all()
  _ = tasks.sleep(forever)
}

// Returns how many probes were pressed, once it has checked that none was after the stop, that
// every pass was kept, and that no other probe was charged.
fn presses_in(trial: Trial) -> Int {
  var fixture = Fixture(Revision([Pad { name: "A", x: 0, y: 0 }]))
  for n in 1..=probe_count { fixture.add_probe("P{n}", ["A"]) }
  revised = Revision([Pad { name: "A", x: 200, y: 0 }])

  with Bench = BenchLog {} {
    report = until_stopped(trial.stop, trial.stop_after, () => {
      if trial.queues == 1 { return recheck_all(fixture, revised, trial) }
      reports = tasks.map_index(trial.queues, _ => recheck_all(fixture, revised, trial))
      reports.flat_map(lines => lines)
    })

    if Bench.presses() > trial.stopped_in {
      fail Wrong { what: "{Bench.presses()} probes were pressed", trial }
    }

    passed = report.filter(line => line.outcome == :passed and line.attempts == 1)
    untried = report.count(line => line.attempts == 0 and line.last_fault is none)
    if passed.map(line => line.probe).sorted() != Bench.passes().sorted()
        or passed.size + untried != trial.queues * probe_count {
      fail Wrong { what: "{passed.size} passed and {untried} are untried", trial }
    }

    Bench.presses()
  }
}

// The timer is set before the first press, so however busy the machine is, it's due well before
// the last one ends. On a busy one it may be due sooner, and then fewer probes are pressed.
fn draw_trial(edit rng: random.Rng) -> Trial {
  stop_after = rng.between(30, 40) * 1ms
  queues = rng.choice([1, 1, 2, 3, 4]) else panic("there are counts")
  Trial {
    stop: rng.choice(Stop.all.filter(stop => stop != :ctrl_c)) else panic("there are other stops"),
    stop_after,
    length: rng.choice([0s, 300us, 2ms]) else panic("there are lengths"),
    stopped_in: rng.between(1, 16),
    last_length: stop_after + 5ms,
    refuses: rng.chance(0.5),
    // While one queue's handler waited, another could rightly press more probes before the stop.
    settles: queues == 1 and rng.chance(0.5),
    queues,
  }
}

fn main() {
  var rng = random.new(1)
  for _ in 0..200 { _ = presses_in(draw_trial(edit rng)) }

  for stop in Stop.all {
    for refuses in [false, true] {
      trial = Trial {
        stop,
        stop_after: 450ms,
        length: 300ms,
        stopped_in: 2,
        last_length: 300ms,
        refuses,
      }

      if presses_in(trial) != 2 { fail Wrong { what: "the run stopped early", trial } }
    }
  }
}
