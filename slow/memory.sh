#!/bin/sh
# Tries each way in which a run can grow, and measures the memory that the built program takes.
# Every cellar has to be answered or refused as too large, in under 4 GB. This takes several
# minutes, and needs GNU time. From the project's top: stet build && slow/memory.sh [WORD]
set -eu

program=${PROGRAM:-$PWD/tmp/main}
only=${1:-}
folder=$(mktemp -d)
trap 'rm -r "$folder"' EXIT
cd "$folder"

# try NAME EXIT_CODE [OPTION...] runs the cellar on standard input, if its name has WORD in it.
try() {
  name=$1 expected=$2
  shift 2
  cat > cellar
  grep -q '^shortage limit' cellar || echo 'shortage limit: 100%' >> cellar
  case $name in *"$only"*) ;; *) return ;; esac

  /usr/bin/time -q -f '%e %M' -o used "$program" cellar "$@" > out 2> err &
  timer=$!

  # This protects the machine from a run that goes on growing.
  while sleep 0.1 && run=$(ps -o pid=,rss= --ppid $timer); do
    echo "$run" | { read -r pid kilobytes; if [ "$kilobytes" -gt 5000000 ]; then kill "$pid"; fi; }
  done

  code=0
  wait $timer || code=$?
  read -r seconds kilobytes < used
  verdict=ok
  if [ "$code" != "$expected" ] || [ $((kilobytes * 1024)) -gt 4000000000 ]; then verdict=FAILED; fi
  if [ "$code" = 4 ] && { [ -s out ] || ! grep -q 'too large.*week [0-9]' err; }; then
    verdict=FAILED
  fi

  if [ $verdict != ok ]; then touch failed; fi
  echo "$verdict: $name: exit code $code, $seconds s, $((kilobytes * 1024 / 1000000)) MB"
}

times_of() { printf 'season: %s weeks\nwindow: %s weeks\n' "$1" "$2"; }
schedules() { seq "$1" | sed "s/.*/schedule number &: $2/"; }
at_once() { echo 'ripening at age 0: 100%'; }
early() { printf 'ripening at age %s\n' '1: 25%' '2: 60%' '3: 100%'; }
late() { printf 'ripening at age %s\n' '3: 15%' '4: 40%' '5: 70%' '6: 100%'; }
usual_orders() { echo 'orders: 1 at 30%, 2 at 50%, 3 at 20%'; }

# Prints orders for which each of the first so many numbers is as likely as the others.
even_orders() { echo "orders: $(seq -s, -f "%.0f at 1/$1" "$1")"; }

# The cellars in README.md's table that take about 1 GB.
{ times_of 26 3; early; usual_orders; schedules 5 '10, repeated'; } | try 'five, ten a week' 0
{ times_of 26 6; early; usual_orders; schedules 5 '3, repeated'; } | try 'five, long window' 0
{ times_of 13 3; late; usual_orders; schedules 5 '6, repeated'; } | try 'five, late cheese' 0

# Each of these fits by itself, though they don't all fit at once.
{ times_of 13 3; late; usual_orders; schedules 2 '7, repeated'; } | try 'large ones in turn' 0

{ times_of 13 4; late; usual_orders; schedules 4 '6, repeated'; } | try 'many mixtures' 4
{ times_of 26 7; early; usual_orders; schedules 1 '4, repeated'; } | try 'longer window' 4
{ times_of 2 3; at_once; even_orders 20000; schedules 4 65535; } | try 'large mixtures' 4

{
  times_of 13 4
  printf 'ripening at age %s\n' "1: 1/1$(printf '%0200d' 7)" '2: 60%' '3: 100%'
  usual_orders
  schedules 4 '8, repeated'
} | try 'long numbers' 4

{ times_of 2 3; early; usual_orders; schedules 4 '60000, at age 2'; } | try 'large ripening' 4

{
  times_of 65535 1
  at_once
  echo 'orders: 0 at 1%, 1 at 99%'
  schedules 4 '1, repeated'
} | try 'long season' 4

sure() { at_once; echo 'orders: 1 at 100%'; }
{ times_of 65535 1; sure; schedules 20 1; } | try 'long report' 0 --weekly --exact
{ times_of 65535 1; sure; schedules 200 1; } | try 'many long results' 4 --weekly
{ times_of 65535 1; sure; schedules 100000 1; } | try 'many long schedules' 4
{ times_of 1 1; sure; schedules 5000000 1; } | try 'many short schedules' 4 --weekly --exact

{
  times_of 1 1
  sure
  schedules 10000 1
  printf 'schedule %01000000d: 1\n' 0
} | try 'wide table' 4

{ times_of 5000 1; at_once; echo 'orders: 65535 at 100%'; schedules 1 1; } | try 'large orders' 0

{
  times_of 5000 1
  at_once
  seq -f 'orders in week %.0f: 65535 at 100%%' 5000
  schedules 1 1
} | try 'many lines of large orders' 4

# No choice meets this limit, so a search goes on to the top of its ranges, if it can.
strict() { echo 'shortage limit: 0%'; usual_orders; }
{ times_of 13 3; late; strict; schedules 2 '5-7, repeated'; } | try 'large searches in turn' 1
{ times_of 13 4; late; strict; schedules 2 '0-60000, repeated'; } | try 'search that grows' 4

# Here more wheels would meet it, so the search works its way up until a choice doesn't fit.
{
  times_of 13 4
  late
  printf '%s\n' 'shortage limit: 25%' 'orders: 7 at 50%, 9 at 50%' 'orders in weeks 1-5: 0 at 100%'
  schedules 2 '0-60000, repeated'
} | try 'search that climbs' 4

{
  times_of 65535 1
  sure
  echo 'shortage limit: 0%'
  ones=$(yes 1 | head -n 65532 | tr '\n' ' ')
  for name in one other; do echo "schedule $name: 0-65535 0-1 0-1 $ones"; done
} | try 'long searches' 0 --weekly

crowded() { echo "rules: $(seq -s, -f 'oldest-first above %.0f' "$1" "$2")"; }
{ times_of 1 1; sure; crowded 0 65535; schedules 10 1; } | try 'crowded, many rules' 0 --weekly --exact
{ times_of 1 1; sure; crowded 0 65535; schedules 100 1; } | try 'crowded, too many rules' 4

{
  times_of 13 4
  late
  strict
  crowded 8 9
  schedules 1 '0-60000, repeated'
} | try 'crowded search that grows' 4

[ ! -e failed ]
