#!/bin/sh
# This takes over a minute, so run it by hand, from the project's top.
set -e
stet build large/main.stet -o tmp/large
tmp/large wrapping_ranges
