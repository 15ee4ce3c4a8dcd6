#!/bin/sh
# Runs the built program, $PROGRAM, on a real disk. It starts in an empty folder.
set -eu

odd_name=$(printf 'caf\351\nau lait')
mkdir -p c/Aus/a/1/2019 c/Aus/b/1 "c/Aus/a/$odd_name" elsewhere/a/1
echo a > c/Aus/a/1/2019/photo.jpg
echo b > c/Aus/b/1/photo.jpg
ln -s ../elsewhere c/Cus
before=$(stat -c '%i %y %a' c/Aus/a/1/2019/photo.jpg)

printf '2000-01-01\nAus a, Aus b, Cus a -> Bus c\n' > lump
"$PROGRAM" load c lump > out
grep -qx 'moved 3 of 3 plants; 0 open questions' out

# A photograph is the very same file afterwards, and a name that isn't UTF-8 keeps its bytes.
test "$(stat -c '%i %y %a' c/Bus/c/1/2019/photo.jpg)" = "$before"
test "$(cat 'c/Bus/c/1 (was Aus b)/photo.jpg')" = b
test -d "c/Bus/c/$odd_name"
test ! -e c/Aus
"$PROGRAM" tidy c | grep -qx 'moved 0 of 3 plants; 0 open questions'

# Nothing is taken from the far side of a link, or put there.
printf '2001-01-01\nBus -> Cus\n' > onward
code=0
"$PROGRAM" load c onward 2> err || code=$?
test $code = 1
grep -q "Cus isn't a folder" err
test "$(ls -A elsewhere elsewhere/a/1 | tr -d '\n')" = elsewhere:aelsewhere/a/1:
