// Rechecks a fixture after a board goes from revision A to B, against a pretend bench.

import recheck { AffectedProbe, Fault, Fixture, Pad, Queue, Retry, Revision }
import tasks

const max_milliohms = 50

// Presses one probe and measures its contact. A real provider would drive the hardware.
port Bench {
  measure(probe: Str) within 5s -> milliohms(Int) | busy
}

// Handlers may run at any time, so a provider that they change has to be shared.
shared type PretendBench { is_warming_up: Bool = true }

PretendBench is Bench {
  fn measure(edit self, probe: Str) -> Bench.measure {
    if replace(edit @is_warming_up, false) { return :busy }
    :milliohms(if probe == "P4" { 2400 } else { 18 })
  }
}

fn check_contact(probe: AffectedProbe) fails Fault {
  // Let the probe settle. If that's cut short, nothing was measured, so it mustn't pass.
  if tasks.sleep(10ms) is not :woke { fail :busy }
  match Bench.measure(probe.name) {
    :milliohms(reading) => if reading > max_milliohms { fail :poor_contact(reading) }
    :busy => fail :busy
    :timed_out | :canceled | :malformed | :cut_short(_) => fail :other("the bench didn't answer")
  }
}

fn print_report(title: Str, queue: Queue) {
  Console.print(title)
  for line in queue.report() { Console.print("  {line}") }
}

fn main() {
  revision_a = Revision([
    Pad { name: "VCC", x: 1_000, y: 1_000 },
    Pad { name: "GND", x: 3_540, y: 1_000 },
    Pad { name: "CLK", x: 6_080, y: 1_000 },
    Pad { name: "RST", x: 8_620, y: 1_000 },
  ])
  revision_b = Revision([
    Pad { name: "VCC", x: 1_020, y: 1_000 },  // This is within the tolerance.
    Pad { name: "GND", x: 3_540, y: 1_200 },
    Pad { name: "CLK", x: 5_900, y: 1_000 },
  ])

  var fixture = Fixture(revision_a)
  fixture.add_probe("P1", ["VCC"])
  fixture.add_probe("P2", ["GND"])
  fixture.add_probe("P3", ["CLK"])
  fixture.add_probe("P4", ["RST"])

  retry = Retry { first_delay: 200ms, max_delay: 500ms, max_attempts: 4 }
  with Bench = PretendBench {} {
    recheck.session(() => {
      var queue =
        Queue(fixture, revision_b, tolerance: 50, probe => () => check_contact(probe), retry)
      queue.run(time_limit: 100ms)
      print_report("After 100 ms:", queue)
      queue.run()
      print_report("At the end:", queue)
    })
  }
}
