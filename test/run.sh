#!/bin/sh
# Runs the built program, $PROGRAM, on the example. It starts in an empty folder.
set -eu

example=$(dirname "$0")/../example/pluit.txt

# Runs a command, saves what it prints in the files out and err, and checks its exit code.
expect_exit() {
  expected_code=$1
  shift
  code=0
  "$PROGRAM" "$@" > out 2> err || code=$?
  if [ "$code" != "$expected_code" ]; then
    echo "$*: expected exit code $expected_code, but got $code: $(cat err)"
    exit 1
  fi
}

expect_exit 0 pack "$example" pluit.stack --step 27.733
expect_exit 2 pack "$example" pluit.stack --step 27.733
expect_exit 1 check pluit.stack
grep -q '6 cells in rows 1-2, columns 1-3: 1 step too high' out
cp pluit.stack measured
expect_exit 0 correct pluit.stack
head -c "$(wc -c < measured)" pluit.stack | cmp - measured
expect_exit 0 history pluit.stack --out heights.csv
[ "$(wc -l < heights.csv)" -eq 121 ]

# A stack is never replaced, by whatever name.
ln -s measured soft
ln measured hard
cp measured before
for name in measured soft hard /dev/fd/3; do
  expect_exit 2 history pluit.stack --out "$name" 3<> measured
  grep -qx 'sinkstack: --out is a stack' err
  cmp measured before
done

# Looking for one doesn't get in the way of other targets.
"$PROGRAM" history pluit.stack --out /dev/stdout | cmp - heights.csv
expect_exit 0 history pluit.stack --out /dev/stdout
cmp out heights.csv
"$PROGRAM" history pluit.stack --out /dev/stdout >> out
"$PROGRAM" history pluit.stack --out /dev/stderr 2>> out
cat heights.csv heights.csv heights.csv | cmp - out
expect_exit 0 history pluit.stack --out /dev/null
mkfifo pipe
timeout 20 cmp pipe heights.csv &
expect_exit 0 history pluit.stack --out pipe
wait $!
