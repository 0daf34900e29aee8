#!/bin/sh
set -e
# Compares the optimized vector code with the plain version on a whole chain, and then on one where
# every record waits for a restock. The benchmark exits with 1 if they differ.

mkdir -p tmp
stet build bench/main.stet -o tmp/bench
stet build bench/main.stet --no-avx512 -o tmp/bench-avx2
for bench in tmp/bench tmp/bench-avx2; do
  "$bench" 2000 10000 5
  "$bench" 200 10001 100
done
