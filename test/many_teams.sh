#!/bin/sh
# Checks that a built program plans in time for large teams, whatever their pattern of bars.
set -eu

mkdir -p tmp
stet build bench/many_teams.stet -o tmp/many_teams
tmp/many_teams fifty alike
