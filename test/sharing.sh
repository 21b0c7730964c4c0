#!/bin/sh
# Runs README.md's ways to share a revision on 5,000 probes. A copy for each would take gigabytes.
set -e
mkdir -p tmp
trap 'rm -f tmp/sharing.stet' EXIT
cat > tmp/sharing.stet <<'PROGRAM'
import recheck { AffectedProbe, Fault, Fixture, Pad, Queue, Recheck, Revision }
import unix { Process }

const probe_count = 5000

fn board(x: Int) -> Revision {
  Revision(List.filled_by(probe_count, n => Pad { name: "TP{n}", x: 1000 * n + x, y: 0 }))
}

fn check_pads(probe: AffectedProbe, revised: Revision) fails Fault {
  if not probe.moved.all(pad => revised.has(pad)) { fail :other("no such pad") }
}

fn print_result(way: Str, report: [Recheck]) {
  :ok(_, _, peak_bytes) = Process.resource_usage() else panic("couldn't measure memory")
  memory = if peak_bytes < 50_000_000 { "under 50 MB" } else { "{peak_bytes / 1_000_000} MB" }
  Console.print("{way}: {report.count(line => line.outcome == :passed)} passed in {memory}")
}

fn main() {
  var fixture = Fixture(board(0))
  for n in 0..probe_count { fixture.add_probe("P{n}", ["TP{n}"]) }
  revised = board(200)
  print_result("inside a session", recheck.session(() => recheck_all(fixture, revised)))
  print_result("outside one", recheck_all(fixture, revised))
  recheck.session(() => {
    print_result("made inside one", recheck_all(fixture, board(200)))
    var queue = queue_for(fixture, Frozen.of(board(200)))
    queue.run()
    print_result("frozen", queue.report())
  })
}

PROGRAM
sed -n '/^### Sharing a revision/,/^## /p' README.md | sed -n '/^```stet$/,/^```$/{/^```/!p;}' \
  >> tmp/sharing.stet
stet build tmp/sharing.stet -o tmp/sharing
tmp/sharing > tmp/sharing.log
diff - tmp/sharing.log <<RESULTS
inside a session: 5000 passed in under 50 MB
outside one: 5000 passed in under 50 MB
made inside one: 5000 passed in under 50 MB
frozen: 5000 passed in under 50 MB
RESULTS
