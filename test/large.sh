#!/bin/sh
# Runs the built program, $PROGRAM, on a long game and on many devices.
set -eu

awk 'BEGIN {
  print "collection cards\ntotal minutes\nstory quest step=0\ndevice console\ndevice phone"
  for (i = 1; i <= 50000; i++) print "phone: collect cards " i "\nphone: add minutes 1\nphone: save"
  for (i = 1; i <= 5000; i++) print "console: advance quest step=" i "\nconsole: save"
}' > long
"$PROGRAM" long < /dev/null > out
test "$(grep '^  cards' out | wc -w)" -eq 50001
grep -qxF '  minutes  50000 (phone 50000)' out
grep -qxF '  quest    step=5000' out

awk 'BEGIN {
  print "total minutes\nstory quest ally=none"
  for (i = 10; i < 60; i++) print "device d" i
  print "network loss=80"
  for (i = 10; i < 60; i++) print "d" i ": add minutes 2\nd" i ": advance quest ally=" i
}' > many_devices
echo 50 | "$PROGRAM" many_devices > out
test "$(grep -c 'played on' out)" -eq 50
test "$(grep -c '^  minutes  100 (' out)" -eq 2
test "$(tail -n 1 out)" = '  quest    ally=59'
