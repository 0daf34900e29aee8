#!/bin/sh
set -e
# Checks that tests/readme_payment.tests has the very text of README.md's payment example.

mkdir -p tmp
sed -n '/^### Paying for it/,/^```$/p' README.md | sed '1,/^```stet$/d; $d' > tmp/payment.txt
sed -n '/^fn pay(/,/^}/p' tests/readme_payment.tests | sed '1d; $d; s/^  //' | diff tmp/payment.txt -
