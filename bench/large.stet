// Runs a fixture that's far larger than a real one, on the real clock.

import recheck { AffectedProbe, Fault, Fixture, Pad, Queue, Retry, Revision }

const probe_count = 300_000

fn check_contact(probe: AffectedProbe) fails Fault {
  if not probe.removed.is_empty() { fail :poor_contact(9000) }
}

fn main() {
  // A third of the pads stay, a third move and a third are removed. Every probe shares the ground.
  ground = Pad { name: "GND", x: 0, y: -1 }
  var before: List<Pad> = [ground], after: List<Pad> = [ground]
  for n in 0..probe_count {
    before.push(Pad { name: "TP{n}", x: n, y: 0 })
    if n % 3 < 2 { after.push(Pad { name: "TP{n}", x: n, y: n % 3 }) }
  }

  var fixture = Fixture(Revision(before))
  for n in 0..probe_count { fixture.add_probe("P{n}", ["TP{n}", "GND"]) }

  revised = Revision(after)
  report = recheck.session(() => {
    var queue =
      Queue(fixture, revised, 0, probe => () => check_contact(probe), Retry { first_delay: 1ms })
    queue.run()
    copy queue.report()
  })

  passed = report.count(line => line.outcome == :passed and line.attempts == 1)
  failed = report.count(line => line.outcome == :failed and line.attempts == 5)
  if passed != probe_count / 3 or failed != probe_count / 3 or report.size != passed + failed {
    panic("of {report.size} queued probes, {passed} passed and {failed} failed")
  }
}
