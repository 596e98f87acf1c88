#!/bin/sh
# Checks that each request to a new estate is about as fast as in an old one, beside many kinds of
# older estates. It takes some minutes, and needs what most-wines.sh does.
set -e
exec "$(dirname "$0")/../test/new-estate.py" --compare
