#!/bin/bash
# Ctrl-C, Ctrl-\ and Ctrl-Z each stop the pointer and end steering, however busy it is. A terminal
# signals the whole process group, and that includes the process that runs the C code.
set -eu
set -m  # Each job gets a process group of its own.
ulimit -c 0

mkdir sam
printf 'x,y\n128,128\n' > sam/resting.csv
printf 'x,y\n80,128\n200,128\n' > sam/reaching.csv
"$PROGRAM" fit sam --top-speed 600 > summary
"$PROGRAM" approve sam ca96ae6d
mkfifo readings velocities

# Takes the signal, its exit code, "-" for the whole group or "" for the program alone, the sender,
# and then the command.
check() {
  signal=$1 wanted=$2 group=$3 sender=$4
  shift 4
  echo "$signal to $group$*, from $sender"
  env --default-signal "$PROGRAM" "$@" < readings > velocities 2> messages &
  steering=$!
  trap 'kill -KILL -- -$steering' EXIT
  exec 3> readings 4< velocities
  "$sender" 0,128 >&3 4<&- &
  sending=$!
  read -r -t 20 first <&4
  test "$first" = -600,0

  kill -s "$signal" -- "$group$steering"

  # The input is still open, so the output ends only if the signal ends the program.
  timeout 20 cat <&4 > rest
  test "$(tail -n 1 rest)" = 0,0
  exit_code=0
  wait "$steering" || exit_code=$?
  test "$exit_code" = "$wanted"
  test ! -s messages

  trap - EXIT
  exec 3>&- 4<&-
  wait "$sending" || true  # An endless sender ends by its broken pipe.
}

for sender in echo yes; do
  for group in '' -; do
    for command in old-curve 'steer sam'; do
      check INT 130 "$group" $sender $command
      check QUIT 131 "$group" $sender $command
      check TSTP 148 "$group" $sender $command
    done
  done
done
