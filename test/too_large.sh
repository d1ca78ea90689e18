#!/bin/sh
# Gives the built program, $PROGRAM, a cellar that can't be followed in 4 GB.
set -eu

cat > cellar <<END
season: 6 weeks
window: 4 weeks
shortage limit: 100%
ripening at age 0: 1/3
ripening at age 1: 1/3
ripening at age 2: 1/3
ripening at age 3: 100%
orders: 1 at 50%, 2 at 50%
schedule small: 1, repeated
schedule vast: 60000, repeated
END

"$PROGRAM" cellar > out 2> err &
pid=$!

# This protects the machine from a run that goes on growing.
while kilobytes=$(ps -o rss= -p $pid) && [ $kilobytes -gt 0 ]; do
  if [ $kilobytes -gt 5000000 ]; then kill $pid; fi
  sleep 0.1
done

code=0
wait $pid || code=$?
if [ "$code" != 4 ] || [ -s out ] || ! grep -q 'too large.*"vast".*week 1' err; then
  echo "expected a refusal with exit code 4, but got $code: $(cat out err)"
  exit 1
fi
