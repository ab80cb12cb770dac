#!/bin/sh
# Modes that open one another have to be checked exactly and in seconds, however deep they go.
set -eu
modes=${MODES:-200}
bindings=${BINDINGS:-3000}
buttons=b0+next+home+cancel

cat > device <<END
model=lite,buttons=$buttons
model=pro,buttons=$buttons+paddle
mode=play,start
mode=system,menu
in=play,tap=home,open=system
in=system,tap=cancel,back
END

expect_exit() {
  code=0
  timeout 20 "$PROGRAM" device game > out || code=$?
  [ "$code" = "$1" ] || { echo "too slow, or exit code $code"; exit 1; }
}

# The modes open one another in a circle, and the last can only be closed with a paddle.
awk -v modes="$modes" 'BEGIN {
  print "in=play,tap=next,open=m1\ntap=cancel,back"
  for (m = 1; m <= modes; m++) print "mode=m" m "\nin=m" m ",tap=next,open=m" (m % modes + 1)
  print "in=m" modes ",tap=cancel,do=nothing\nin=m" modes ",tap=paddle,back"
}' > game

# The others become traps only on the second time around.
expect_exit 1
grep -q '^  model pro: ok$' out
[ "$(grep -c 'is a trap,' out)" -eq 1 ]
[ "$(grep -c 'is a trap when entered this way' out)" -eq $((modes - 1)) ]
[ "$(grep -A1 "mode m$((modes - 1)) is a trap" out | grep -o 'tap next' | wc -l)" \
  -eq $((2 * modes - 1)) ]

# Every mode has each of the given kinds of move to every other.
write_tangle() {
  awk -v modes="$modes" -v bindings="$bindings" -v moves="$1" 'BEGIN {
    kinds = split(moves, move, " ")
    print "tap=cancel,back"
    for (m = 0; m < modes; m++) print "mode=m" m
    for (n = 0; n < bindings; n++) {
      print "hold=b0,ms=" (10000 - n) "," move[int(n / modes) % kinds + 1] "=m" n % modes
    }
  }' > game
}

# The holds are 1 ms apart, so each but the longest is an error, and nothing else is wrong.
write_tangle "open"
expect_exit 1
tight='^    error: hold b0 .* leaves only 1ms to let go before '
[ "$(grep -c "$tight" out)" -eq $((2 * (bindings - 1))) ]
[ "$(grep -v "$tight" out)" = "$(printf 'game: FAIL\n  model lite:\n  model pro:')" ]

# A switch out of play leaves nothing to go back to.
write_tangle "open to"
expect_exit 1
[ "$(grep -c 'is a trap when entered this way' out)" -eq $((2 * modes)) ]

# With no "back" but the menu's, the modes still lead to one another, and none leads to play.
write_tangle "open"
sed -i 's/^tap=cancel,back$/tap=home,open=system/' game
expect_exit 1
[ "$(grep -c 'with no way back to play$' out)" -eq $((2 * bindings)) ]
[ "$(grep -vc -e "$tight" -e 'with no way back to play$' out)" -eq 3 ]
