#!/bin/sh
# Runs the built program, $PROGRAM.
set -eu

"$PROGRAM" < /dev/null | grep -q 'THE BELL ONLY COUNTS'
