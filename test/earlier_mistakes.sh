#!/bin/sh
# Starts the built server on a survey that has dates and names which would now be refused.
exec python3 "$(dirname "$0")/support/earlier_mistakes.py" "$PROGRAM"
