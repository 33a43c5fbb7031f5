#!/bin/sh
# Checks that a built program ranks 5,000 sites in time.
set -eu

mkdir -p tmp
stet build bench/ranking.stet -o tmp/ranking
tmp/ranking
