#!/bin/sh
# Checks that a built program plans for thousands of sites in time, and ranks them.
set -eu

mkdir -p tmp
stet build bench/large_agency.stet -o tmp/large_agency
tmp/large_agency
