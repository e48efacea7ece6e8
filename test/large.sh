#!/bin/sh
# Many villages, a long visit and long lines.
set -eu

for village in $(seq 0 999) 4294967296; do
  "$PROGRAM" --village "$village" < /dev/null > /dev/null
done

answers() { "$PROGRAM" --village 1 | sed '1,/^Ask "how many/d' | grep -c "$1"; }

# Overlapping spans of years give the boatman the most to put together.
spans='BEGIN {
  for (i = 0; i < 300; i++) {
    first = 1850 + i * 37 % 101
    print "how many deaths between", first, "and", first + i * 53 % (1957 - first)
  }
}'
[ "$(awk "$spans" | answers 'The count is')" = 300 ]

years='BEGIN { printf "how many deaths in 1900"; for (i = 0; i < 100000; i++) printf " or 1901" }'
[ "$(awk "$years" | answers 'The count is')" = 1 ]
[ "$(head -c 5000000 /dev/zero | tr '\0' x | answers 'has not understood')" = 1 ]

deeds='BEGIN { printf "how many mothers lived here in 1900"; for (i = 0; i < 2000; i++) printf " and wed" }'
[ "$(awk "$deeds" | answers 'The count is 19\.')" = 1 ]

# Long follow-ups, and a long string of them.
follow() { echo "how many $1"; awk "BEGIN { printf \"$2\"; for (i = 0; i < $3; i++) printf \"$4\" }"; }
[ "$(follow deaths 'what about 1900' 100000 ' or 1901' | answers 'The count is 3\.')" = 1 ]
[ "$(follow 'mothers lived here in 1900' 'how many of them wed' 2000 ' and wed' \
  | answers 'The count is 19\.')" = 2 ]
[ "$(follow deaths 'what about Tom' 1000 ' and Tom' | answers "can't follow on")" = 1 ]
[ "$(follow deaths '' 300 'what about Garths\nwhat about 1900\n' | answers 'The count is')" = 601 ]
[ "$(follow 'people left' '' 200 'how many of them before 1950\n' | answers 'count is 17\.')" = 200 ]

# A line that's dated many times over, with the year and without it.
dated() { follow "$1" 'how many people left after Mabel died' 20000 ' or after Mabel died'; }
[ "$(dated 'people named Mabel died in 1932' | answers 'The count is 57\.')" = 1 ]
[ "$(dated 'people named Mabel died' | answers "can't put a year")" = 1 ]

# Many leavings, each with its return.
trips=' and came back and never came back after 1950 and left'
[ "$(follow deaths 'how many people left' 2000 "$trips" | answers 'The count is 4\.')" = 1 ]
