#!/bin/sh
# A garbled line stops the pointer even if its message can't be written, as on a paused terminal.
set -eu

# Fill the pipe for messages, without waiting once it's full.
mkfifo messages velocities
exec 3<> messages
dd if=/dev/zero of=messages bs=4096 count=4096 oflag=nonblock 2> /dev/null || true

printf '0,128\ngarbled\n' > readings
"$PROGRAM" old-curve < readings > velocities 2> messages 3>&- &
printed=$(timeout 20 head -n 2 < velocities | tr '\n' ' ')
exec 3>&-
exit_code=0
wait $! || exit_code=$?

test "$printed" = '-600,0 0,0 '
test "$exit_code" = 1
