#!/bin/sh
# Refiles 2,000 plants by 60,000 changes, which is about as many synonyms as the orchids have.
set -eu

seq 1000 | awk '{ print "c/Aus/s" $1 "/plant"; print "c/Aus/s" $1 "×s1/plant" }' > folders
mkdir -p $(cat folders)
{
  echo 2000-01-01
  seq 30000 | awk '{ print "Aus s" $1 " -> Bus s" $1 }'
  echo 2010-01-01
  seq 30000 | awk '{ print "Bus s" $1 " -> Cus s" $1 % 10 }'
} > list

"$PROGRAM" load c list > out
grep -qx 'moved 2,000 of 2,000 plants; 0 open questions' out
test "$(ls -d c/Cus/*/ | wc -l)" = 20
test "$(ls c/Cus/*/*/name-history.txt | wc -l)" = 2000
test ! -e c/Aus
"$PROGRAM" tidy c | grep -qx 'moved 0 of 2,000 plants; 0 open questions'

# The 1,000 crosses then meet 20,000 formulas and as many abbreviations, which is far more than the
# orchids have. A genus has no digits, so its number is spelled in letters.
{
  seq 20000 | tr 0-9 a-j | awk '{ print "H" $1 " = Cus x G" $1; print "G" $1 ". = G" $1 }'
  echo 2020-01-01
  echo 'Cus s2 -> Gc s2'
  echo 'Cus s3 -> Dus s3'
} > genera

"$PROGRAM" load c genera > out
grep -qx 'no hybrid genus for Cus x Dus: 100 plants' out
test "$(ls -d 'c/Hc/Gc s2 × Cus s1'/*/ | wc -l)" = 100
"$PROGRAM" tidy c | grep -qx 'moved 0 of 2,000 plants; 0 open questions'

# Another collection meets 20,000 splits. Those of its 2,000 plants each rule out 50 places.
seq 2000 | sed 's|.*|d/Aus/s&/plant|' > folders
mkdir -p $(cat folders)
awk '{ file = $0 "/label.txt"; print "origin: West isle " NR % 100 > file; close(file) }' folders
others=$(seq -s '; ' -f 'origin: not Isle %g' 50)
{
  echo 2000-01-01
  seq 20000 | awk -v others="$others" \
    '{ print "Aus s" $1 " -> Aus s" $1 " | Bus s" $1 " [" ($1 <= 2000 ? others : "lip: not red") "]" }'
} > splits

"$PROGRAM" load d splits > out
grep -qx 'moved 1,000 of 2,000 plants; 1,000 open questions' out
test -d d/Aus/s50 -a -d d/Bus/s51
"$PROGRAM" tidy d | grep -qx 'moved 0 of 2,000 plants; 1,000 open questions'
