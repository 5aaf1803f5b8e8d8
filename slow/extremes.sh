#!/bin/sh
# Runs test/large.stet with three more lexicons. Two have a million stacked forms, on 500,000 stems
# and on one, and the third has 30,000 missing forms. With those it would take the gate over a
# minute. Run it from the project's top.
set -eu

stet build test/large.stet -o tmp/large
tmp/large extremes
