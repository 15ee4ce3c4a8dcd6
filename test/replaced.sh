#!/bin/sh
# Replaces a plant's folder while a run waits. A real disk may give the new one the old one's inode.
set -eu

mkdir -p c/Aus/a/1
printf '2000-01-01\nAus a -> Aus a | Aus n\n' > c/loaded-name-changes.txt
mkfifo input output

# Sends its argument to the run that's waiting, once the plant has been replaced.
replace_and_send() {
  rmdir c/Aus/a/1
  mkdir c/Aus/a/1
  printf "$1" >&3
  exec 3>&-
  code=0
  wait $! || code=$?
  test $code = 1
  grep -q 'Aus/a/1 was moved, renamed or replaced' err
  test -d c/Aus/a/1 -a -z "$(ls -A c/Aus/a/1)"
}

# The disk's clock ticks only every few milliseconds, so each folder is left to age.
sleep 0.1
"$PROGRAM" ask c < input > output 2> err &
exec 3> input 4< output
read -r question <&4
replace_and_send '2\n'

# A load waits too, if its list comes from a pipe.
sleep 0.1
"$PROGRAM" load c input 2> err &
exec 3> input
replace_and_send '1990-01-01\nAus -> Bus\n'
