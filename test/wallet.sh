#!/bin/sh
# Runs the built program, $PROGRAM, on a busy wallet and on a large shop. Each takes seconds at most.
set -eu

# 100,000 earnings and spendings, with a sync after every tenth.
awk 'BEGIN {
  print "wallet coins 100\nstory quest step=0 wage=0\npays quest wage coins"
  print "device console\ndevice phone"
  for (i = 1; i <= 100; i++) print "console: advance quest step=" i " wage=" i
  for (i = 1; i <= 50000; i++) {
    device = i % 2 ? "console" : "phone"
    print device ": earn coins 5\n" device ": spend coins 3"
    if (i % 5 == 0) print "console: save\nphone: save\nsync"
  }
}' > busy
timeout 30 "$PROGRAM" busy < /dev/null > out
grep -qxF '  coins  100200 (earned 250200, spent 150000)' out

# Both devices buy every card, and only the console saves as it goes.
awk 'BEGIN {
  print "wallet coins 30000\ncollection cards\ndevice console\ndevice phone"
  for (i = 1; i <= 10000; i++) {
    print "console: buy coins 3 cards " i "\nconsole: save\nphone: buy coins 2 cards " i
  }
}' > shop
timeout 30 "$PROGRAM" shop < /dev/null > out
grep -qxF '  coins  10000 (earned 30000, spent 20000)' out
test "$(grep '^  cards' out | wc -w)" -eq 10001
