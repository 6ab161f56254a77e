#!/bin/sh
# A program that imports the package proves its guards again, with none of its saved proofs. This
# checks that README.md's example can. Run it from the project's top after changing a proof.
set -e
package=$PWD
folder=$(mktemp -d)
trap 'rm -rf "$folder"' EXIT

stet new "$folder/user" tool empty
cd "$folder/user"
rm -f src/main.tests
stet add "$package" lab/partscan
sed -n '/^```stet/,/^```$/p' "$package/README.md" | grep -v '^```' > src/main.stet
test "$(stet run src/main.stet)" = "96 to 127
failed
undecided"
stet prove
stet prove deps
