#!/bin/sh
# Starts the built server on a survey that was saved before there were return visits.
exec python3 "$(dirname "$0")/support/earlier_survey.py" "$PROGRAM"
