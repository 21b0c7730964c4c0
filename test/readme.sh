#!/bin/sh
# Runs README.md's example of saving and resuming in a new project, with the permissions that
# README.md gives. It has to print what its comments say.
set -e
package=$PWD
work=$(mktemp -d)
trap 'rm -rf "$work"' EXIT
sed -n '/^## Saving and resuming/,/^```$/p' README.md > "$work/section"

cd "$work"
stet new app tool empty
cd app
stet add "$package" fixtures/recheck
echo '  may use Clock, tasks' >> package.stet
permission=$(sed -n 's/^    may /may /p' ../section)
sed "s|^limits src/main.stet\$|&\\
  $permission|" package.stet > ../package.stet
mv ../package.stet package.stet

sed '1,/^```stet$/d; $d' ../section > src/main.stet
sed -n 's|.*Console.print.*  // ||p' src/main.stet > expected
stet build src/main.stet --dev -o example
./example > printed
test -s printed
diff expected printed
