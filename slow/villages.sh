#!/bin/sh
# Starts every village that can come up at random, and plays every 50th to its end. This takes a few
# minutes. Run `stet build` first, and then this from the project's top.
set -eu
export PROGRAM="${PROGRAM:-tmp/main}"

# The boatman's own question shows that one household stayed.
seq 0 99999 | xargs -P 4 -n 500 sh -c '
  for village; do
    opening=$("$PROGRAM" --village "$village" < /dev/null) || opening=
    case $opening in
      *"Dong. The count is 1."*) ;;
      *) echo "village $village did not open as it should"; exit 255 ;;
    esac
  done' sh

seq 0 50 99999 | xargs -P 4 -n 50 test/story.sh
