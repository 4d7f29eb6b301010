#!/bin/sh
# Runs the programs in timed/. Their limits are for an optimized build, which a script isn't.
set -e
for source in timed/*.stet; do
  program="tmp/timed_$(basename "$source" .stet)"
  stet build "$source" -o "$program"
  "$program"
done
