#!/bin/sh
# Runs test/large.stet with two more lexicons, which have a million stacked forms on 500,000 stems
# and on one. With those it would take the gate over a minute. Run it from the project's top.
set -eu

stet build test/large.stet -o tmp/large
tmp/large extremes
