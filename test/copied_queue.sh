#!/bin/sh
# A copy of a queue would run probes that have already passed, so a program that makes one has to be
# refused.
set -e
mkdir -p tmp
cat > tmp/copied_queue.stet <<'PROGRAM'
import recheck { Fixture, Pad, Queue, Revision }

type Station { queue: Queue }

fn main() {
  var fixture = Fixture(Revision([Pad { name: "GND", x: 0, y: 0 }]))
  fixture.add_probe("P1", ["GND"])
  recheck.session(() => {
    var queue = Queue(fixture, Revision([]), 0, probe => () => Console.print("pressed {probe.name}"))
    var station = Station { queue }
    station.queue.run()
    queue.run()
  })
}
PROGRAM

if stet check tmp/copied_queue.stet; then
  echo "a queue was copied, and this is what ran:"
  stet run tmp/copied_queue.stet
  exit 1
fi
