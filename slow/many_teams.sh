#!/bin/sh
# Does the same as test/many_teams.sh, for the agencies that take longer.
set -eu

mkdir -p tmp
stet build bench/many_teams.stet -o tmp/many_teams
tmp/many_teams unlimited limited close_gains three_kinds many
