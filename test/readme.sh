#!/bin/sh
# The visit in README.md runs as it's shown.
set -eu

shown=$(sed -n '/^```$/,/^```$/p' "$(dirname "$0")/../README.md" | grep -v '^```$' | grep .)
replies=$(echo "$shown" | grep '?$' | "$PROGRAM" --village 1 | sed '1,/^Ask "how many/d' | grep .)

# The last line of a visit is the farewell.
[ "$(echo "$replies" | sed '$d')" = "$(echo "$shown" | grep -v '?$')" ]
