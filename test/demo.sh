#!/bin/sh
# Builds and runs the demo by README.md's command. A build holds the demo's handler to the queue's
# claims, which a test doesn't.
set -e
mkdir -p tmp
sh -c "$(sed -n 's/^    \(stet build demo.*\)/\1/p' README.md)" > tmp/demo.log
sed -n '/^At the end:/,$p' tmp/demo.log > tmp/demo.end
diff - tmp/demo.end <<REPORT
At the end:
  P2: passed after 2 attempts (last fault: the fixture was busy)
  P3: passed after 1 attempt
  P4: failed after 4 attempts (last fault: poor contact, 2400 milliohms)
REPORT
