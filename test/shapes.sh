#!/bin/sh
# A large profile has to be checked in seconds, whatever its bindings are like.
set -eu
modes=${MODES:-200}
bindings=${BINDINGS:-3000}

cat > device <<END
model=pro,buttons=$(seq -f 'b%g' -s + 0 23)+next+home
mode=system,menu,start
tap=home,to=system
END

# Writes a chain of modes, and bindings with the given scope and kind of press.
write_game() {
  awk -v modes="$modes" -v bindings="$bindings" -v scope="$1" -v presses="$2" '
    # Numbers every combination of this size, after those that already have a number.
    function number(size, first, names,  button) {
      if (size == 0) { combination[++count] = substr(names, 2); return }
      for (button = first; button < 24; button++) number(size - 1, button + 1, names "+b" button)
    }

    BEGIN {
      # The small ones come first, so no combination is part of one with a smaller number.
      for (size = 1; size <= 4; size++) number(size, 0, "")

      print "in=system,tap=next,to=m0"
      for (m = 0; m < modes; m++) print "mode=m" m "\nin=m" m ",tap=next,to=m" (m + 1) % modes
      for (m = 0; m < modes; m++) names = names "+m" m
      for (n = bindings; n > 0; n--) {
        if (presses == "combinations") line = "tap=" combination[n]
        if (presses == "holds") line = "hold=b0,ms=" (199 + n)
        if (presses == "pairs") line = "tap=" combination[int((n + 1) / 2)]
        if (presses == "same") line = "tap=b0"
        if (scope == "one_mode" || (scope == "mixed" && n % 2)) line = line ",in=m" n % modes
        if (scope == "each_named_mode") line = line ",in=" substr(names, 2)
        print line ",do=action" n
      }
    }' > game
}

# Holds that share their modes are 1 ms apart, so each but the longest gets a warning.
tight_report() {
  awk -v modes="$modes" -v bindings="$bindings" 'BEGIN {
    print "game: PASS\n  model pro:"
    for (m = 0; m < modes; m++) names = names ", m" m
    for (n = bindings - 1; n > 0; n--) {
      line = 2 * modes + 2 + bindings - n
      printf "    warning: hold b0 %dms (game:%d) leaves only 1ms to let go ", 199 + n, line
      printf "before hold b0 %dms (game:%d) in %s\n", 200 + n, line - 1, substr(names, 3)
    }
  }'
}

for scope in one_mode every_mode each_named_mode mixed; do
  for presses in combinations holds pairs same; do
    echo "$scope, $presses"
    write_game $scope $presses
    timeout 20 "$PROGRAM" device game > out || { echo "too slow, or not a pass"; exit 1; }

    # Each of these presses comes before its parts, and in the same layer, so none is masked.
    case $scope,$presses in
      *_mode,combinations | one_mode,holds) printf 'game: PASS\n  model pro: ok\n' | diff - out ;;
      *_mode,holds) tight_report | cmp - out ;;
    esac
  done
done

# With every mode exclusive, each plain binding has to be looked for in all of them.
write_game every_mode combinations
sed -i 's/^mode=.*/&,exclusive/' game
code=0
timeout 20 "$PROGRAM" device game > out || code=$?
[ "$code" = 1 ] || { echo "exclusive: too slow, or exit code $code"; exit 1; }
[ "$(grep -c 'is a trap' out)" -eq "$modes" ]
[ "$(grep -c 'is in no reachable mode' out)" -eq "$bindings" ]
