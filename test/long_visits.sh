#!/bin/sh
# Going through the years and the ages one by one takes a few seconds, whichever comes first. The
# limit leaves room for a slow machine.
set -eu

years() { seq -f "How many $1 %g?" 1850 1956; }
ages() { seq -f "How many $1 %g?" 0 99; }
answers() { timeout 40 "$PROGRAM" --village 1 | sed '1,/^Ask "how many/d' | grep -c 'The count is'; }

both_ways() {
  [ "$({ years "$1"; ages "$2"; } | answers)" = 207 ] || { echo "too slow: $1, then $2"; exit 1; }
  [ "$({ ages "$2"; years "$1"; } | answers)" = 207 ] || { echo "too slow: $2, then $1"; exit 1; }
}

both_ways 'people died in' 'people died aged'

# Any two sets of counts that cut across each other leave the boatman a remainder for each pair.
for events in weddings quarrels departures reburials; do
  both_ways "$events in" "$events aged"
done

both_ways 'deaths by' 'deaths aged'
both_ways 'deaths in' 'deaths aged 0 to'
