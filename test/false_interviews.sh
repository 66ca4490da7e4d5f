#!/bin/sh
# Has an officer record more than the built server's results can hold, and a curator remove it all.
exec python3 "$(dirname "$0")/support/false_interviews.py" "$PROGRAM"
