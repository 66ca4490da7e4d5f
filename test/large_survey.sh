#!/bin/sh
# Sends a large survey to the built server, and checks the counts that come back.
exec python3 "$(dirname "$0")/support/large_survey.py" "$PROGRAM"
