#!/bin/sh
# Checks that a built program plans and draws in time for a large team whose sites have maximums.
set -eu

mkdir -p tmp
stet build bench/large_team.stet -o tmp/large_team
tmp/large_team maximums
