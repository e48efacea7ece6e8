#!/bin/sh
# Plays to the end by asking what the boatman suggests. Each line is sent only after the reply to
# the last, so this also checks that no reply is held back. Any arguments are the villages to play.
set -eu
[ $# -gt 0 ] || set -- 1 2 3

folder=$(mktemp -d)
trap 'rm -r "$folder"' EXIT
mkfifo "$folder/questions"

follow_the_hints() {
  echo hint >&3
  while IFS= read -r line; do
    echo "$line"
    case $line in
      '  How many '*) printf '%s\nhint\n' "$line" >&3 ;;
      'The boatman takes up his oars'*) echo quit >&3; cat ;;
    esac
  done
}

for village in "$@"; do
  timeout 60 "$PROGRAM" --village $village < "$folder/questions" \
    | follow_the_hints 3> "$folder/questions" > "$folder/transcript"
  for wanted in '~ Why they stayed ~' 'rows you ashore'; do
    grep -q "$wanted" "$folder/transcript" || { echo "village $village lacks: $wanted"; exit 1; }
  done
done
