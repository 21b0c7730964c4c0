#!/bin/sh
# Runs README.md's example of saving and resuming, which has to print what its comments say. It's
# built under a new project's limits, with just the permission that README.md gives.
set -e
work=$(mktemp -d)
trap 'rm -rf "$work"' EXIT
sed -n '/^## Saving and resuming/,/^```$/p' README.md > "$work/section"
cp ./*.stet "$work"

cd "$work"
printf '\nlimits example/main.stet\n  may run nothing\n' >> package.stet
sed -n 's/^    may /  may /p' section >> package.stet
mkdir example
sed '1,/^```stet$/d; $d; s|fixtures/recheck|recheck|' section > example/main.stet
sed -n 's|.*Console.print.*  // ||p' example/main.stet > expected
stet build example/main.stet --dev -o example/main
example/main > printed
test -s printed
diff expected printed
