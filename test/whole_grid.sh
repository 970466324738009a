#!/bin/sh
# Fits to a million samples, approves, and sends all 65,536 raw readings through the built program.
# The three rules of SPEC.md, the heading and any minimum speed are then checked on what it printed,
# with none of its own code.
set -eu

mkdir kim
awk 'BEGIN { print "x,y"; for (i = 0; i < 500000; i++) print 124 + i % 21 "," 120 + i % 13 }' \
  > kim/resting.csv
awk 'BEGIN {
  print "x,y"
  for (i = 0; i < 500000; i++) {
    reach = 85 + 35 * cos(i)
    print int(128 + reach * cos(i)) "," int(128 + reach * sin(i))
  }
}' > kim/reaching.csv
awk 'BEGIN { for (y = 0; y < 256; y++) for (x = 0; x < 256; x++) print x "," y }' > readings

# Takes the x and y where the directions should start, the slowest that an unlocked push should go,
# and then any more options for the fit.
check_fit() {
  origin_x=$1 origin_y=$2 slowest=$3
  shift 3
  "$PROGRAM" fit kim --top-speed 640 --lock right --lock up-left --resting-zone 3 5 4 2 "$@" \
    > summary
  code=$(sed -n 's/.*id="code">\([0-9a-f]*\)<.*/\1/p' kim/map.html)
  "$PROGRAM" approve kim "$code"
  "$PROGRAM" steer kim < readings > new
  "$PROGRAM" old-curve < readings > old

  # The last reading is a push, so a stop follows the answers.
  for output in old new; do
    test "$(tail -n 1 $output)" = 0,0
    sed -i '$d' $output
  done

  paste -d , readings old new \
    | awk -F , -v origin_x="$origin_x" -v origin_y="$origin_y" -v slowest="$slowest" '
    function center(raw) { return raw == 0 ? -31 : int((raw - 128) / 4) }
    function wrong(why) { print why ": " $0; failed = 1; exit }
    {
      x = center($1); y = center($2); aim_x = x - origin_x; aim_y = y - origin_y
      degrees = atan2(aim_y, aim_x) * 45 / atan2(1, 1)
      is_still = $5 == 0 && $6 == 0
      if (NF != 6) wrong("no answer")
      if ($5 * $5 + $6 * $6 > 640 * 640) wrong("too fast")
      if (-3 <= x && x <= 5 && -4 <= y && y <= 2) {
        if (!is_still) wrong("moves at rest")
      } else if ((-22.5 < degrees && degrees < 22.5) || (-157.5 < degrees && degrees < -112.5)) {
        if ($3 != $5 || $4 != $6) wrong("a locked direction changed")
      } else {
        if (is_still) wrong("a push does nothing")
        if ($5 * aim_x < 0 || $6 * aim_y < 0) wrong("against the push")

        # Rounding leaves it less than a pixel a second from the line of the push.
        if (($5 * aim_y - $6 * aim_x) ^ 2 >= aim_x ^ 2 + aim_y ^ 2) wrong("astray")

        # It also takes less than one from each axis.
        if (sqrt($5 * $5 + $6 * $6) <= slowest - sqrt(2)) wrong("too slow")
      }
    }
    END { exit failed || NR != 65536 }'

  # The code that was approved is the hash of what the pointer really did, before and after. Each
  # position has one reading whose axes are both multiples of 4, from 4 up.
  paste -d , readings old new \
    | awk -F , '$1 > 0 && $2 > 0 && $1 % 4 == 0 && $2 % 4 == 0 { print $3, $4, $5, $6 }' > listing
  test "$(sha256sum < listing | cut -c 1-8)" = "$code"
}

check_fit 0 0 0
check_fit 0 0 60 --min-speed 60

# Now the hand rests 4 steps to the right and 3 up.
awk 'BEGIN { print "x,y"; for (i = 0; i < 500000; i++) print 140 + i % 11 "," 109 + i % 13 }' \
  > kim/resting.csv
check_fit 4 -3 0 --from-rest
check_fit 4 -3 640 --from-rest --min-speed 640
