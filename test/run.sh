#!/bin/sh
# Tries the built program, $PROGRAM, on a real pipe and a full device.
set -eu

message="MSG+A'DAT'VSL'POL'POD'CON'WGT'END+8+A'"

# A message is acknowledged while the sender still has the pipe open. The sender waits for that
# before it closes the batch.
mkfifo answers
{
  printf '%s' "CMF?:+'$message"
  timeout 20 head -n 1 <&3 > first
  printf '%s' "FIN+1'"
  timeout 20 head -n 1 <&3 > second
} 3< answers | "$PROGRAM" > answers
test "$(cat first)" = 'accepted message=1.1 ref=A vessels=1 containers=1 goods=0'
test "$(cat second)" = 'closed batch=1 accepted=1 refused=0'

if [ -w /dev/full ]; then
  code=0
  printf '%s' "CMF?:+'${message}FIN+1'" | "$PROGRAM" > /dev/full 2> err || code=$?
  test "$code" = 3
  grep -q 'acknowledgments were lost' err
fi
