#!/bin/sh
# Gives a household 30 of the largest visits on the built server, and uses each call that opens it.
exec python3 "$(dirname "$0")/support/largest_household.py" "$PROGRAM"
