// Asks for probes to go first in a queue that's far larger than a real one, on the real clock.

import recheck { Fixture, Pad, Queue, Revision }

const probe_count = 300_000
const request_count = 200

port Bench {
  press(probe: Str)
}

shared type PressLog { probes: List<Text> = [] }

PressLog is Bench {
  fn press(edit self, probe: Str) { @probes.push(probe) }
}

fn PressLog.pressed(self) -> List<Text> { @probes }

fn main() {
  var fixture = Fixture(Revision([Pad { name: "gone", x: 0, y: 0 }]))
  names = List.filled_by(probe_count, n => "P{n}")
  for name in names { fixture.add_probe(name, ["gone"]) }

  // The last probes take the longest to find.
  others = names[..probe_count - request_count]
  requested = names[probe_count - request_count..]
  var log = PressLog {}
  with Bench = edit log {
    recheck.session(() => {
      var queue = Queue(fixture, Revision([]), 0, probe => () => Bench.press(probe.name))
      for name in requested { queue.request_first(name) }
      queue.run()
    })
  }

  if log.pressed() != requested.reversed() + others { panic("the probes went in the wrong order") }
}
