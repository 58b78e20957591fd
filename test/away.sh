#!/bin/sh
# Runs the built program, $PROGRAM, with a large save on offer to a device that stays offline.
set -eu

awk 'BEGIN {
  print "collection cards\ndevice console\ndevice phone\nphone: offline"
  for (i = 1; i <= 50000; i++) print "console: collect cards " i
  print "console: save\nwait 200000"
}' > away

# This takes a fraction of a second, and minutes if each offer copies the save.
timeout 20 "$PROGRAM" away < /dev/null > out
test "$(grep '^  cards' out | wc -w)" -eq 50001
