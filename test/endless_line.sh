#!/bin/sh
# 200 MB of readings that end in carriage returns alone are one garbled line, and steering goes on.
set -eu

exit_code=0
{
  printf '0,128\n%101s' ''  # In one write, so that a slow machine can't put a pause in it.
  yes 176,128 | head -c 200000000 | tr '\n' '\r'
  printf '\n255,128\n'
} | "$PROGRAM" old-curve > velocities 2> messages || exit_code=$?

test "$(tr '\n' ' ' < velocities)" = '-600,0 0,0 600,0 0,0 '
test "$(cat messages)" = 'joyfit: line 2: expected X,Y, each from 0 to 255'
test "$exit_code" = 1
