#!/bin/sh
# Runs the built program, $PROGRAM, in an empty folder.
set -eu

# Each reading is answered while the input is still open.
mkfifo readings velocities
"$PROGRAM" old-curve < readings > velocities &
exec 3> readings 4< velocities
echo 255,128 >&3
test "$(timeout 20 head -n 1 <&4)" = 600,0
exec 3>&- 4<&-
wait $!
