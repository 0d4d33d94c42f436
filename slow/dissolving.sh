#!/bin/sh
# Runs test/dissolving.py with the longest names and values that a setting may have. It needs the
# same PROGRAM, PORT and URL, and an empty database in DATABASE_URL.
set -e
exec "$(dirname "$0")/../test/dissolving.py" --longest
