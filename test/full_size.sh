#!/bin/sh
set -e
# Compares the optimized vector code with the plain version on a whole chain, and then on one where
# every record waits for a restock.

mkdir -p tmp
stet build bench/check.stet -o tmp/check
stet build bench/check.stet --no-avx512 -o tmp/check-avx2
for check in tmp/check tmp/check-avx2; do
  for call in refresh update; do
    "$check" 2000 10000 5 20000 $call
    "$check" 200 10001 100 20000 $call
  done
done
