#!/bin/sh
set -e
# Compares the optimized vector code with the plain version on a whole chain, and then on one where
# every record waits for a restock. The benchmark exits with 1 if they differ.

mkdir -p tmp
stet build bench/main.stet -o tmp/bench
tmp/bench 2000 10000 5
tmp/bench 200 10001 100
