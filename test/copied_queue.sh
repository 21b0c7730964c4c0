#!/bin/sh
# A copy of a queue would run probes that have already passed, so each way to make one has to be
# refused. A queue can still be moved.
set -e
mkdir -p tmp

# Checks a program that runs `other`, which is $1, and then does $2.
check_program() {
  cat > tmp/copied_queue.stet <<PROGRAM
import recheck { Fixture, Pad, Queue, Revision }

type Station { queue: Queue }

fn taken(take queue: Queue) -> Queue { queue }
fn duplicate<T: Copy>(value: T) -> T { copy value }

fn main() {
  var fixture = Fixture(Revision([Pad { name: "GND", x: 0, y: 0 }]))
  fixture.add_probe("P1", ["GND"])
  recheck.session(() => {
    var queue = Queue(fixture, Revision([]), 0, probe => () => Console.print(probe.name))
    var other = $1
    other.run()
    $2
  })
}
PROGRAM
  stet check tmp/copied_queue.stet > tmp/copied_queue.log 2>&1
}

status=0

# Expects the error $2 if both queues are run, and no error if only the new one is.
expect_refused() {
  if check_program "$1" "queue.run()" || ! grep -q "error: $2:" tmp/copied_queue.log; then
    echo "not refused with $2: $1"
    status=1
  fi

  if [ "$2" = use-after-move ] && ! check_program "$1" ""; then
    echo "can't be moved: $1"
    status=1
  fi
}

expect_refused "Station { queue }.queue" use-after-move
expect_refused "(queue, 1).0" use-after-move
expect_refused "taken(queue)" use-after-move
expect_refused "copy queue" unmet-trait
expect_refused "duplicate(queue)" unmet-trait

rm tmp/copied_queue.stet
exit $status
