#!/bin/sh
# Runs the built program on the README's examples, and checks each exit code.
set -eu
examples=$(dirname "$0")/../examples

expect_exit() {
  expected=$1
  shift
  code=0
  "$PROGRAM" "$@" > out 2> err || code=$?
  [ "$code" = "$expected" ] || { echo "$*: expected exit $expected, got $code: $(cat err)"; exit 1; }
}

cp "$examples/profile.json" "$examples/route.csv" "$examples/route-with-driveway.csv" "$examples/weigh-in.json" .

expect_exit 0 profile.json route.csv
diff "$examples/report.txt" out

expect_exit 0 profile.json route.csv --margin 8
grep -q '^Recommended: axle A3, seat low$' out

expect_exit 0 profile.json route.csv --axle A1 --seat high
grep -q '^Beyond your strength with axle A1, seat high, in route order$' out

expect_exit 0 profile.json route.csv --weigh-in weigh-in.json
diff "$examples/weighed-report.txt" out

expect_exit 0 profile.json route.csv --short 2
diff "$examples/report.txt" out

expect_exit 0 profile.json route-with-driveway.csv
grep -q '^  1  A4  *high  *6.5°  *97% ' out

expect_exit 0 profile.json route-with-driveway.csv --short 2
grep -q '^  3\. Driveway (short) ' out
grep -q '^  1  A4  *high  *6.5°  *91%  *29.2% ' out

expect_exit 1 profile.json route.csv --margin 20
expect_exit 2 profile.json missing.csv
[ ! -s out ]

# A report that couldn't be written must not look like a success.
if [ -c /dev/full ]; then
  code=0
  "$PROGRAM" profile.json route.csv > /dev/full 2> err || code=$?
  [ "$code" = 3 ]
fi
