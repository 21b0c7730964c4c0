#!/bin/sh
# Runs README.md's example of saving and resuming, which has to print what its comments say.
set -e
mkdir -p tmp/readme
sed -n '/^## Saving and resuming/,/^```$/p' README.md |
  sed '1,2d; $d; s|fixtures/recheck|recheck|' > tmp/readme/example.stet
sed -n 's|.*Console.print.*  // ||p' tmp/readme/example.stet > tmp/readme/expected
stet build tmp/readme/example.stet --dev -o tmp/readme/example
(cd tmp/readme && ./example > printed && test -s printed && diff expected printed)
rm -r tmp/readme
