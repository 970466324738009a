#!/bin/sh
# Runs the built program, $PROGRAM, in an empty folder.
set -eu

# Each reading is answered while the input is still open, and a silence stops the pointer.
mkfifo readings velocities
"$PROGRAM" old-curve < readings > velocities &
exec 3> readings 4< velocities
echo 255,128 >&3
test "$(timeout 20 head -n 2 <&4 | tr '\n' ' ')" = '600,0 0,0 '

# The end of the input stops the pointer.
echo 0,128 >&3
exec 3>&-
test "$(timeout 20 cat <&4 | tr '\n' ' ')" = '-600,0 0,0 '
wait $!

# So does SIGTERM, even with endless readings, and a reader that has stalled with its pipe full.
yes 0,128 | "$PROGRAM" old-curve > velocities &
exec 4< velocities
read -r first <&4
test "$first" = -600,0
sleep 1
kill -TERM $!
sleep 6  # Longer than the 5 s that a cleanup usually gets.
test "$(timeout 20 tail -n 1 <&4)" = 0,0
exit_code=0
wait $! || exit_code=$?
test "$exit_code" = 143
