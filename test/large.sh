#!/bin/sh
# Runs the built program on large inputs, each with six shares.
set -eu

shares() {
  for grower in 1 2 3 4 5 6; do echo "share $grower/21 G$grower"; done
}

# Divides the field in the file $1, and expects the exit code $2.
divide() {
  start=$(date +%s)
  code=0
  "$PROGRAM" "$1" > out || code=$?
  echo "$1 took $(( $(date +%s) - start )) s"
  [ "$code" -eq "$2" ]
}

# After `divide`, expects --decimal to print the same fences, sites and counts for the file $1, and
# areas that add up to the field's. The sum is taken of their last ten digits, which awk can hold.
round_off() {
  "$PROGRAM" --decimal "$1" > decimals
  unrounded='^(Fence|  between|Site|Tried|  [0-9])'
  [ "$(grep -E "$unrounded" decimals)" = "$(grep -E "$unrounded" out)" ]
  [ "$(grep -c '≈' decimals)" -eq 0 ]
  awk 'function last_digits(figure) {
    sub(/\./, "", figure)
    return length(figure) > 10 ? substr(figure, length(figure) - 9) : figure
  }
  /^Field area/ { field = last_digits($3) + 0 }
  /^G[1-6] / { sum += last_digits($4); rows++ }
  END { exit !(rows == 6 && sum % 1e10 == field) }' decimals
}

# A round field with 5,000 corners, a road all the way round and four directions.
awk 'BEGIN {
  n = 5000
  for (i = 0; i < n; i++) {
    angle = 6.283185307179586 * i / n
    printf "corner c%d %d %d\nroad c%d c%d\n", i, 1e8 * cos(angle), 1e8 * sin(angle), i, (i + 1) % n
  }
  print "direction 0 1\ndirection 1 0\ndirection 1 1\ndirection 7 -3\nfrontage 1000"
}' > round
shares >> round
divide round 0
[ "$(grep -c '^Fence' out)" -eq 5 ]
round_off round

# A saw with 1,000 teeth of different lengths, which every fence crosses.
awk 'BEGIN {
  print "corner a 0 0\ncorner b 20000 0\nroad a b\ndirection 1 0"
  for (i = 2000; i >= 0; i--) printf "corner c%d %d %d\n", i, 10 * i, i % 2 ? 1000000 + i : 1
}' > saw
shares >> saw
divide saw 1
grep -q '^  23,040 rejected because a share falls into separate pieces$' out

# A rectangle whose numbers are far too long for 64 bits, and which divides exactly.
zeros=0000000000000000000000000000000000000000
cat > vast <<END
corner A 0 0
corner B 21$zeros 0
corner C 21$zeros 1$zeros
corner D 0 1$zeros
road A B
direction 0 1
END
shares >> vast
divide vast 0
grep -q "^Fence 5, on the line x = 15$zeros\$" out
grep -q '^Worst shortage: 0$' out
round_off vast
grep -q "^Field area: 21$zeros$zeros\.00\$" decimals

# A square in six equal shares, where every order ties and half of the fences can't be exact.
cat > ties <<END
corner A 0 0
corner B 6${zeros}3 0
corner C 6${zeros}3 6${zeros}3
corner D 0 6${zeros}3
road A B
road B C
direction 0 1
direction 1 0
END
for grower in 1 2 3 4 5 6; do echo "share 1/6 G$grower"; done >> ties
divide ties 0
[ "$(grep -c " shortage 3${zeros}1\.5 " out)" -eq 3 ]
[ "$(grep -c " surplus 3${zeros}1\.5 " out)" -eq 3 ]
grep -q '^  103,680 valid$' out

# Ten buildings and ten directions on fifty corners. The buildings bar about half of the positions,
# which gives the most fences to aim again.
awk 'BEGIN {
  n = 50
  for (i = 0; i < n; i++) {
    angle = 6.283185307179586 * i / n
    reach = 1e6 - 1000 * (i * i % 37)
    printf "corner c%d %d %d\nroad c%d c%d\n", i, reach * cos(angle), reach * sin(angle), i, (i + 1) % n
  }
  for (i = 0; i < 10; i++) {
    x = int(72000 * (i + 1) * cos(2.4 * i))
    y = int(72000 * (i + 1) * sin(2.4 * i))
    printf "site s%d %d %d %d %d %d %d\n", i, x, y, x + 70000, y, x, y + 70000
    printf "direction %d 3\n", 2 * i - 9
  }
  print "frontage 100000\nclearance 1000"
}' > farmyard
shares >> farmyard
divide farmyard 0
[ "$(grep -c '^Site s[0-9] goes to G[1-6]$' out)" -eq 10 ]
round_off farmyard
