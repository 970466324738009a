#!/bin/sh
# 100,000 garbled lines are all answered, though nobody reads the messages until the end.
set -eu

mkfifo messages
exec 3<> messages
{ yes garbled | head -n 100000; echo 0,128; } > readings
{ yes 0,0 | head -n 100000; printf '%s\n' -600,0 0,0; } > wanted

exit_code=0
timeout -s KILL 40 "$PROGRAM" old-curve < readings > velocities 2> messages || exit_code=$?
cmp velocities wanted
test "$exit_code" = 1

exec 4< messages 3>&-
test "$(wc -l <&4)" = 51
