#!/bin/sh
# Refiles 2,000 plants by 60,000 changes, which is about as many synonyms as the orchids have.
set -eu

seq 1000 | awk '{ print "c/Aus/s" $1 "/plant"; print "c/Aus/s" $1 "×s1/plant" }' > folders
mkdir -p $(cat folders)
{
  echo 2000-01-01
  seq 30000 | awk '{ print "Aus s" $1 " -> Bus s" $1 }'
  echo 2010-01-01
  seq 30000 | awk '{ print "Bus s" $1 " -> Cus s" $1 % 10 }'
} > list

"$PROGRAM" load c list > out
grep -qx 'moved 2,000 of 2,000 plants; 0 open questions' out
test "$(ls -d c/Cus/*/ | wc -l)" = 20
test "$(ls c/Cus/*/*/name-history.txt | wc -l)" = 2000
test ! -e c/Aus
"$PROGRAM" tidy c | grep -qx 'moved 0 of 2,000 plants; 0 open questions'
