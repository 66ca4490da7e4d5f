#!/bin/sh
# Sends 12,000 names of each awkward kind to the built server, and asks each of a curator's queries.
exec python3 "$(dirname "$0")/support/many_names.py" "$PROGRAM"
