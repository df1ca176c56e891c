#!/bin/sh
# Runs the built program, $PROGRAM, on the example.
set -eu
example=$(dirname "$0")/../example

"$PROGRAM" "$example/plan.json" "$example/forecast.txt" > out
diff "$example/advice.txt" out

# A forecast that was cut short in a pipe gives no advice.
code=0
head -n 100 "$example/forecast.txt" | "$PROGRAM" "$example/plan.json" - > out 2> err || code=$?
test "$code" = 2
test ! -s out
grep -q 'cut short' err

# Advice that couldn't be written isn't reported as a success.
if [ -w /dev/full ]; then
  code=0
  "$PROGRAM" "$example/plan.json" "$example/forecast.txt" > /dev/full 2> err || code=$?
  test "$code" = 3
fi
