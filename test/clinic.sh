#!/bin/sh
set -e
# Has the optimized code quote and reserve a clinic's 500 lines, and checks the answers and times.

mkdir -p tmp
stet build bench/baskets.stet -o tmp/baskets
tmp/baskets
