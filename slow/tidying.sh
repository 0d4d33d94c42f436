#!/bin/sh
# Runs test/tidying.py on the catalogs that cost the most, with the longest names and values. It
# needs the same PROGRAM, PORT and URL, and an empty database in DATABASE_URL.
set -e
exec "$(dirname "$0")/../test/tidying.py" --slowest --longest
