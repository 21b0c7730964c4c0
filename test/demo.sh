#!/bin/sh
# Builds and runs the demo by README.md's command. A build holds the demo's handler to the queue's
# claims, which a test doesn't.
set -e
mkdir -p tmp
sh -c "$(sed -n 's/^    \(stet build demo.*\)/\1/p' README.md)" > tmp/demo.log

# On the real clock, the first report depends on how busy the machine is.
last_report() { sed -n '/^At the end:/,$p' "$1"; }
last_report demo/expected.txt > tmp/demo.expected
test -s tmp/demo.expected
last_report tmp/demo.log | diff tmp/demo.expected -
