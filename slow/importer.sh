#!/bin/sh
# A program that imports the package proves its guards again, with none of its saved proofs. This
# checks that README.md's examples can. Run it from the project's top after changing a proof.
set -e
package=$PWD
folder=$(mktemp -d)
trap 'rm -rf "$folder"' EXIT

stet new "$folder/user" tool empty
cd "$folder/user"
rm -f src/main.tests
stet add "$package" lab/partscan

# Takes the example's number, and what it should print.
try_example() {
  awk -v wanted="$1" '/^```/ { inside = /stet/ && ++count == wanted; next } inside' \
    "$package/README.md" > src/main.stet
  test "$(stet run src/main.stet)" = "$2"
  stet prove
}

try_example 1 "96 to 127
failed
undecided"
try_example 2 "true
[1]
missed
passed
missed"
try_example 3 "3
[passed, missed, failed]"
stet prove deps
