#!/bin/sh
# Fills every quota at once, which takes some minutes. It needs the built server in PROGRAM, a free
# port in PORT, and an empty database in DATABASE_URL.
set -e
exec "$(dirname "$0")/../test/large-cellar.py" --wines 20000 --long
