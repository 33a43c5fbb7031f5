#!/bin/sh
# Checks that a built program plans in time for large teams, whatever their pattern of bars.
set -eu

mkdir -p tmp
stet build bench/large_teams.stet -o tmp/large_teams
tmp/large_teams fifty alike
tmp/large_teams unlimited limited no_bars
