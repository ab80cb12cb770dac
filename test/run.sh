#!/bin/sh
# Tests the output and exit codes of the built program, $PROGRAM. It runs in an empty folder.
set -eu

# Runs the program, saves what it prints in the files out and err, and checks its exit code.
expect_exit() {
  expected=$1
  shift
  code=0
  "$PROGRAM" "$@" > out 2> err || code=$?
  [ "$code" = "$expected" ] || { echo "$*: exit code $code, not $expected: $(cat err)"; exit 1; }
}

printf '%s\n' model=mini,buttons=a mode=play,start mode=menu,menu \
  in=play,tap=a,to=menu in=menu,tap=a,to=play > device
expect_exit 0 device
printf 'device: PASS\n  model mini: ok\n' | diff - out

echo tap=a,do=jump > game
expect_exit 1 device game
grep -q 'mode play is a trap' out

echo tap=a,turbo > game
expect_exit 2 device game
echo 'game:1: unknown key "turbo"' | diff - err

printf 'tap=\377\n' > game
expect_exit 2 device game
grep -q UTF-8 err

code=0
"$PROGRAM" device > /dev/full 2> err || code=$?
[ "$code" = 3 ]
