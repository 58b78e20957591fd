#!/bin/sh
# Runs the built program, $PROGRAM, on stories with many fields, in each way that steps can be
# played and brought together. Each takes seconds at most, and minutes if every step copies or
# compares the values of all the scenes before it one by one.
set -eu

# Writes a script in which each step sets the next field, and the ending that it has to reach.
write_story() {
  awk -v fields="$1" -v steps="$2" -v way="$3" '
    function set(device, value) { print device ": advance quest f" step % fields "=" value }
    function play(device) { set(device, step + 1); print device ": save" }
    BEGIN {
      printf "story quest"
      for (at = 0; at < fields; at++) printf " f%d=0", at
      print "\ndevice console\ndevice phone"
      for (step = 0; step < steps; step++) {
        ending[step % fields] = step + 1
        own = step % 2 ? "console" : "phone"
        other = step % 2 ? "phone" : "console"
        if (way == "unsaved") set("console", step + 1)
        if (way == "saved") play("console")
        if (way == "synced") { play("console"); print "sync" }
        if (way == "imported") { play("console"); print "phone: import console" }
        if (way == "by_turns") { play(own); print other ": import " own }
        if (way == "behind") { play("console"); if (step < steps / 2) play("phone") }
        if (way == "both_synced") { play("console"); play("phone"); print "sync" }
        if (way == "both_imported") { play("console"); play("phone"); print "console: import phone" }
        if (way == "meeting") {
          if (step % 10 == 0) { set("console", "tower"); set("phone", "cave") }
          play("console"); play("phone"); if (step % 10 == 9) print "sync"
        }
      }

      printf "  quest " > "expected"
      for (at = 0; at < fields; at++) printf " f%d=%d", at, ending[at] > "expected"
      print "" > "expected"
    }' > story
}

for way in unsaved saved synced imported by_turns behind both_synced both_imported meeting; do
  limit=20

  # This way compares two whole routes at each step, and takes 10 seconds.
  if [ $way = both_imported ]; then limit=90; fi
  for size in '100 10000' '2000 2000'; do
    echo "$way, with these fields and steps: $size"
    write_story $size $way
    timeout $limit "$PROGRAM" story < /dev/null > out
    tail -n 1 out | cmp - expected
  done
done

# Each of these lines names every field.
echo 'made-up lines'
write_story 50000 0 unsaved
timeout 20 "$PROGRAM" story --random 100 < /dev/null > out
grep -q '^> .*: advance quest f0=.* f49999=' out
