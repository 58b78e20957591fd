#!/bin/sh
# Runs the built program, $PROGRAM, on a story whose routes often meet, and on a very long one.
# Each takes seconds at most.
set -eu

# The handheld is away, and takes the console's way and the phone's by turns.
awk 'BEGIN {
  print "story quest at=start\ndevice console\ndevice phone\ndevice handheld\nhandheld: offline"
  for (i = 1; i <= 200; i++) {
    print "console: advance quest at=tower" i "\nconsole: advance quest at=lair" i
    print "phone: advance quest at=cave" i "\nphone: advance quest at=lair" i
    print "console: save\nphone: save\nsync"
    print "handheld: advance quest at=" (i % 2 ? "cave" : "tower") i
    if (i < 200) print "handheld: advance quest at=lair" i
  }
}' > meeting
timeout 20 "$PROGRAM" meeting < /dev/null > out
test "$(tail -n 1 out)" = '  quest  at=lair200'

awk 'BEGIN {
  print "story quest at=0\ndevice console\ndevice phone\ndevice handheld\nhandheld: offline"
  print "handheld: advance quest at=9999"
  for (i = 1; i <= 10000; i++) print "console: advance quest at=" i "\nconsole: save\nsync"
}' > long
timeout 60 "$PROGRAM" long < /dev/null > out
test "$(tail -n 1 out)" = '  quest  at=10000'
