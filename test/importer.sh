#!/bin/sh
# Adds the package to a new program, as a user would, and releases it. That release proves the
# package's guards again for the program's own dimensions, which `stet prove` here doesn't show.
set -eu
package=$PWD
work=$(mktemp -d)
trap 'rm -rf "$work"' EXIT
cd "$work"

stet new . tool empty > /dev/null
stet add "$package" local/bisect > added.txt 2>&1 || { cat added.txt; exit 1; }
if grep -E "unproved guard|may not terminate" added.txt; then exit 1; fi

# The README's program prints what the README says, and the release runs the README's test.
block() { sed -n "/^\`\`\`$1\$/,/^\`\`\`\$/p" "$package/README.md" | sed '/^```/d'; }
{ block stet | grep '^import '; block stet | grep -v '^import '; } > src/main.stet

# Another package can save and print less than this one can, so the release runs these tests too.
mkdir -p tests
for file in tests/helpers.tests tests/saving.tests tests/printing.tests; do
  sed 's|^import bisect|import local/bisect|' "$package/$file" > "$file"
done

stet accept
stet release
out/main > printed.txt
block text | diff - printed.txt
