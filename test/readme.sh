#!/bin/sh
set -e
# Runs README.md's examples as a new user would, in a program that has added the package, and
# compares what they print with what it shows.

package=$PWD
work=$(mktemp -d)
trap 'rm -rf "$work"' EXIT

# Prints the first block in language $1 under the heading $2.
block() {
  sed -n "/^#* $2\$/,\$p" "$package/README.md" | sed "1,/^\`\`\`$1\$/d" | sed '/^```$/,$d'
}

main='Using it'

# Runs the main example, with the examples under these headings added to the end of its `main`.
run() {
  {
    block stet "$main" | sed '$d'
    for heading; do block stet "$heading" | sed 's/^./  &/'; done
    echo '}'
  } > src/main.stet

  for heading in "$main" "$@"; do block text "$heading"; done > expected.txt
  stet run src/main.stet > printed.txt
  diff expected.txt printed.txt
}

cd "$work"
stet new website tool empty
cd website
stet add "$package" pharmacy/promises

run
run 'Updating a board'
run 'A basket' 'Paying for it'

# The payment example has tests of its own, which have to be of its very text.
block stet 'Paying for it' > payment.txt
sed -n '/^fn pay(/,/^}/p' "$package/tests/readme_payment.tests" | sed '1d; $d; s/^  //' |
  diff payment.txt -
