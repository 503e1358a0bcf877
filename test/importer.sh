#!/bin/sh
# Adds the package to a new program, and proves and runs the README's example there.
#
# That program proves some of the package's claims again, knowing less about the sizes of lists. So
# a proof can pass here and still stop a user's release.
set -eu

package=$PWD
scratch=$(mktemp -d)
trap 'rm -rf "$scratch"' EXIT

stet new "$scratch/reader" tool empty > /dev/null
cd "$scratch/reader"
stet add "$package" local/furigana > ../added 2>&1 || { cat ../added; exit 1; }
if grep -E 'panic|unproved|may not terminate' ../added; then exit 1; fi

sed -n '/^```stet$/,/^```$/p' "$package/README.md" | grep -v '^```' > src/main.stet
stet prove --thorough

# The example has what it prints in its comments.
sed -n 's|.*Console\.print(.*  // ||p' src/main.stet > ../expected
stet run > ../printed
diff ../expected ../printed
