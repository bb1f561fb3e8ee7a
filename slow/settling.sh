#!/bin/sh
# Times proposing and settling with 30,000 precedents and about 250,000 contradictory pairs. Run it
# from the package's folder. It takes several minutes.
set -eu

mkdir -p tmp
stet build test/settling.stet -o tmp/settling
tmp/settling 30000
