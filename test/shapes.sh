#!/bin/sh
# A large profile has to be checked in seconds, whatever its bindings are like.
set -eu
modes=${MODES:-200}
bindings=${BINDINGS:-3000}

cat > device <<END
model=pro,buttons=b0+b1+b2+b3+b4+b5+b6+b7+b8+b9+b10+b11+b12+b13+next+home
mode=system,menu,start
tap=home,to=system
END

# Writes a chain of modes, and bindings that apply in all of them.
write_game() {
  awk -v modes="$modes" -v bindings="$bindings" '
    # The buttons are the bits of n, so no combination is part of one with a smaller number.
    function combination(n,  bit, names) {
      for (bit = 0; n > 0; bit++) {
        if (n % 2) names = names "+b" bit
        n = int(n / 2)
      }
      return substr(names, 2)
    }

    BEGIN {
      print "in=system,tap=next,to=m0"
      for (m = 0; m < modes; m++) print "mode=m" m "\nin=m" m ",tap=next,to=m" (m + 1) % modes
      for (n = bindings; n > 0; n--) {
        line = "tap=" combination(n)
        print line ",do=action" n
      }
    }' > game
}

write_game
timeout 20 "$PROGRAM" device game > out || { echo "too slow, or not a pass"; exit 1; }
printf 'game: PASS\n  model pro: ok\n' | diff - out
