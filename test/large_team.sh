#!/bin/sh
# Checks that a built program plans and draws for a large team in time, with and without maximums.
set -eu

mkdir -p tmp
stet build bench/large_team.stet -o tmp/large_team
tmp/large_team
tmp/large_team maximums
