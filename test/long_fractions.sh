#!/bin/sh
# Checks that a built program plans and draws in time with long fractions, with or without maximums.
set -eu

mkdir -p tmp
stet build bench/long_fractions.stet -o tmp/long_fractions
tmp/long_fractions
