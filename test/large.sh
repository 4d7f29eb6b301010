#!/bin/sh
# The time limits are for an optimized build, which a script in Stet doesn't get.
set -e
stet build large/main.stet -o tmp/large
tmp/large narrowing union few_values upper_bounds
