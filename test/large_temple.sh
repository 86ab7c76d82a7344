#!/bin/sh
# Runs the built server with far more requests than a temple is likely to have.
cd "$(dirname "$0")" || exit
exec python3 large_temple/check.py "$PROGRAM"
