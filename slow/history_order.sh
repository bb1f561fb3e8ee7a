#!/bin/sh
# Compares the cost of proposing and settling in different orders of 30,000 precedents. Run it from
# the package's folder. It takes several minutes.
set -eu

mkdir -p tmp
stet build test/history_order.stet -o tmp/history_order
tmp/history_order 10000
