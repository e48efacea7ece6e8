#!/bin/sh
# A count, a zero and a clank are three different things, whatever bytes come in.
set -eu

ask() { printf "$1" | "$PROGRAM" --village 1 | sed '1,/^Ask "how many/d' | grep .; }

expected='Dong. Dong. Dong. Dong. The count is 4.
"Four households left because of the dam. I wonder if you'"'"'d lock the door. I
think I would."
The bell hums, low and clear, and does not toll. The count is 0.
"No Garths stayed until the water came."
A dull clank comes up from below. The bell has not understood.
"It lost you at '"'dragons'"'. Put it another way, or type help for the words it
knows."
The boatman rows you ashore. To visit this village again, use --village 1.'

[ "$(ask 'How many families left?\nhow many Garths stayed\r\nHow many dragons?')" = "$expected" ]
[ "$(ask 'how many \377\376\nhow many \000\n' | grep -c 'has not understood')" = 2 ]

# A random village can be visited again by its number.
first=$("$PROGRAM" < /dev/null)
number=$(echo "$first" | sed -n 's/.*--village \([0-9]*\)\./\1/p')
[ "$("$PROGRAM" --village "$number" < /dev/null)" = "$first" ]

status=0
"$PROGRAM" --village -1 < /dev/null 2> /dev/null || status=$?
[ "$status" = 2 ]
