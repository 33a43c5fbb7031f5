#!/bin/sh
# Checks that a built program plans in time for teams with thousands of sites.
set -eu

mkdir -p tmp
stet build bench/large_agency.stet -o tmp/large_agency
tmp/large_agency
