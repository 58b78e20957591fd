#!/bin/sh
# Runs the built program, $PROGRAM, on a large import and on many small ones.
set -eu

# A large save is handed along ten devices.
awk 'BEGIN {
  print "collection cards\nstory quest step=0"
  for (i = 0; i < 10; i++) print "device d" i
  for (i = 1; i <= 50000; i++) print "d0: collect cards " i
  for (i = 1; i <= 1000; i++) print "d0: advance quest step=" i
  print "d0: save"
  for (i = 1; i < 10; i++) print "d" i ": import d" i - 1
  print "d9: show"
}' > chain
timeout 60 "$PROGRAM" chain < /dev/null > out
test "$(sed -n 2p out | wc -w)" -eq 50001
test "$(sed -n 3p out)" = '  quest  step=1000'

# Two devices take turns, and a save goes back and forth 100,000 times.
awk 'BEGIN {
  print "total minutes\ndevice console\ndevice phone"
  for (i = 1; i <= 50000; i++) {
    print "console: add minutes 2\nconsole: save\nphone: import console"
    print "phone: add minutes 1\nphone: save\nconsole: import phone"
  }
  print "console: show"
}' > turns
timeout 30 "$PROGRAM" turns < /dev/null > out
test "$(sed -n 2p out)" = '  minutes  150000 (console 100000, phone 50000)'
