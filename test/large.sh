#!/bin/sh
# Checks a profile far larger than a real one: a chain of modes with ten bindings each, whose only
# exit is at the far end and needs a paddle.
set -eu
modes=${MODES:-1000}

cat > device <<END
model=lite,buttons=b0+b1+b2+b3+b4+b5+b6+b7+next
model=pro,buttons=b0+b1+b2+b3+b4+b5+b6+b7+next+paddle
mode=system,menu,start
END

awk -v modes="$modes" 'BEGIN {
  print "in=system,tap=next,to=m1"
  for (m = 1; m <= modes; m++) {
    print "mode=m" m
    print "in=m" m (m < modes ? ",tap=next,to=m" (m + 1) : ",tap=paddle,to=system")
    for (b = 0; b < 8; b++) print "in=m" m ",tap=b" b ",do=action" b
    print "in=m" m ",tap=b0+b1,do=action0"
  }
}' > game

code=0
"$PROGRAM" device game > out || code=$?
[ "$code" = 1 ]
[ "$(grep -c 'is a trap' out)" -eq "$modes" ]
[ "$(grep -c 'is masked by' out)" -eq $((2 * modes)) ]
[ "$(grep -A1 "mode m$modes is a trap" out | grep -o 'tap next' | wc -l)" -eq "$modes" ]
