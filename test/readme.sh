#!/bin/sh
# Runs README.md's first two examples, which have to print just what their comments say. They're
# built in a new project that adds the package, with just the permissions that README.md gives.
set -e
readme=$PWD/README.md
work=$(mktemp -d)
trap 'rm -rf "$work"' EXIT
mkdir "$work/package"
cp ./*.stet "$work/package"

cd "$work"
stet new project tool empty
cd project
stet add ../package fixtures/recheck

# Runs the example under the heading $1, with its permission below the line that begins with $2.
run_example() {
  sed -n "/^## $1/,/^\`\`\`\$/p" "$readme" > ../section
  sed -n 's/^    may /  may /p' ../section > ../permission
  sed "\\|^$2|r ../permission" package.stet > ../package.stet
  mv ../package.stet package.stet
  sed '1,/^```stet$/d; $d' ../section > src/main.stet
  sed -n 's|.*Console.print.*  // ||p' src/main.stet > ../expected
  stet run > ../printed
  test -s ../printed
  diff ../expected ../printed
}

run_example "Running a recheck" "package fixtures/recheck"
run_example "Saving and resuming" "limits src/main.stet"
