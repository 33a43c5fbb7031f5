#!/bin/sh
# Checks that a built program gives the right answers for large inputs.
set -eu

mkdir -p tmp
stet build tests/large_answers.stet -o tmp/large_answers
tmp/large_answers
