#!/bin/sh
# Runs the built program, $PROGRAM, in an empty folder.
set -eu

cat > script <<'END'
total minutes
story war ally=none reward=none
device console
device phone
console: add minutes 60
console: advance war ally=crown reward=sword
phone: add minutes 25
phone: advance war ally=rebels reward=bow
END

"$PROGRAM" script < /dev/null > out
grep -qxF '  minutes  85 (console 60, phone 25)' out
grep -qxF '    2) ally=rebels reward=bow (played on phone)' out

code=0
"$PROGRAM" missing 2> err || code=$?
test "$code" = 2
grep -qF 'no such file or folder' err

# The answer can't be read, since standard input is a folder.
code=0
"$PROGRAM" script < . > out 2> err || code=$?
test "$code" = 2
grep -q '^savemerge: ' err

echo 2 | "$PROGRAM" script > out
test "$(tail -n 1 out)" = '  war      ally=rebels reward=bow'
