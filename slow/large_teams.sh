#!/bin/sh
# Does the same as test/large_teams.sh, for the agencies that take longer.
set -eu

mkdir -p tmp
stet build bench/large_teams.stet -o tmp/large_teams
tmp/large_teams unlimited limited close_gains three_kinds many
