#!/bin/sh
# Checks that a large schedule and a search take no longer in one file than they do apart. This
# takes several minutes. From the project's top: stet build && slow/together.sh
set -eu

program=${PROGRAM:-$PWD/tmp/main}
cellar=$(grep -v '^schedule' examples/camembert.txt)
failed=0

# seconds LINES SCHEDULE... prints how long the Camembert cellar takes with those.
seconds() {
  lines=$1
  shift
  start=$(date +%s)
  {
    printf '%s\n%b\n' "$cellar" "$lines"
    for schedule; do echo "schedule $schedule"; done
  } | "$program" - > /dev/null || [ $? = 1 ]
  echo $(($(date +%s) - start))
}

# try NAME LINES LARGE SEARCH OTHER... The large one doesn't fit in half of the room.
try() {
  name=$1 lines=$2 large="large: $3" search="open: $4"
  shift 4
  apart=$(($(seconds "$lines" "$large" 'one: 1' 'none: 0') + $(seconds "$lines" "$search" "$@")))
  together=$(seconds "$lines" "$large" "$search" "$@")
  verdict=ok
  if [ $together -gt $((apart * 5 / 4)) ]; then verdict=FAILED failed=1; fi
  echo "$verdict: $name: $together s together, $apart s apart"
}

try 'plain schedule' 'rules: oldest-first above 4' '13, repeated' \
  '0-4 0-4 0-4 0-4 0-4 0-4 0-4 0-4' 'two: 2, repeated' 'three: 3, repeated'

# A search can be the large one too, and those that are listed after it still run side by side.
# Rows go four at a time, so seven searches take two turns, with the large one or without.
wasted='rules: oldest-first\nleftovers: wasted'
ranges='0-4 0-4 0-4 0-4 0-4 0-4 3 3'
for counts in '14 14 14 14 14' '14 14 14 14 14-14'; do
  try "$counts, and two others" "$wasted" "$counts" "$ranges" 'two: 2' 'three: 3'
  try "$counts, and more searches" "$wasted" "$counts" "$ranges" \
    "b: $ranges" "c: $ranges" "d: $ranges" "e: $ranges" "f: $ranges" "g: $ranges"
done

exit $failed
