// Saves and resumes a queue that's far larger than a real one, on the real clock.

import recheck { AffectedProbe, Fault, Fixture, Pad, Queue, Retry, Revision }

const probe_count = 300_000

// Returns a board with a ground, and a test point for each probe.
fn board(y_of: fn(Int) -> Int) -> Revision {
  var pads = List.filled_by(probe_count, n => Pad { name: "TP{n}", x: n, y: y_of(n) })
  pads.push(Pad { name: "GND", x: 0, y: -1 })
  Revision(pads)
}

fn check_contact(probe: AffectedProbe) fails Fault {
  if probe.name.ends_with("0") { fail :poor_contact(9000) }
}

fn main() {
  var fixture = Fixture(board(_ => 0))
  for n in 0..probe_count { fixture.add_probe("P{n}", ["TP{n}", "GND"]) }

  // Every probe is queued, and one in ten fails.
  revision_b = board(_ => 100)
  record = recheck.session(() => {
    var queue =
      Queue(fixture, revision_b, 0, probe => () => check_contact(probe), Retry { first_delay: 1ms })
    queue.run()
    queue.save()
  })

  // Those that failed are repaired, and another tenth of the pads move again.
  repaired = List.filled_by(probe_count / 10, n => "P{10 * n}")
  revision_c = board(n => if n % 10 == 1 { 200 } else { 100 })
  report = recheck.session(() => {
    queue = Queue.resume(record, fixture, revision_c, probe => () => check_contact(probe), repaired)
    copy queue.report()
  })

  if report.size != probe_count { panic("{report.size} probes were queued") }
  for n, line in report {
    if line.outcome != (if n % 10 < 2 { :pending } else { :passed }) { panic("wrong line: {line}") }
  }
}
