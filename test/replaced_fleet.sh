#!/bin/sh
# A fleet that is replaced during a run gives the report of the old one or the new one, or none.
# A named pipe makes the timing certain. $PROGRAM is the built program.
set -u

# In `a`, e3 is under maintenance. In `b` it's in service, and nearly full.
make_fleets() {
  rm -rf a b old current
  mkdir a
  cat > a/hosts.csv <<END
host,cluster,cores,memory_mib,disk_gib,reserve_percent
e3,east,32+32,131072+131072,2000,10
w1,west,48+48,196608+196608,4000,0
END
  printf 'guest,host,socket,cores,memory_mib,disk_gib\nbatch-1,e3,0,8,32768,100\n' > a/guests.csv
  printf 'host,reason\ne3,firmware update\n' > a/maintenance.csv
  printf 'size,sockets,cores,memory_mib,disk_gib\nlarge,1,16,65536,200\n' > a/sizes.csv
  cp -r a b
  ln -s a current
  echo host,reason > b/maintenance.csv
  echo new-1,e3,0+1,24+24,98304+98304,500 >> b/guests.csv
}

make_fleets
"$PROGRAM" hosts a --size large > from_a || exit 1
"$PROGRAM" hosts b --size large > from_b || exit 1

# Runs on the folder $1, and does $2 once guests.csv has been opened. Leaves the exit code in $code.
run_during() {
  make_fleets
  mv a/guests.csv rows
  mkfifo a/guests.csv
  timeout 20 sh -c "exec > a/guests.csv; $2; cat rows" &
  timeout 20 "$PROGRAM" hosts "$1" --size large > output 2> errors
  code=$?
  wait
}

expect_one_fleet() {
  run_during "$1" "$2"
  if [ $code -eq 0 ] && { cmp -s output from_a || cmp -s output from_b; }; then return; fi
  if [ $code -eq 2 ] && [ ! -s output ]; then return; fi
  echo "with '$2', it exited with $code: $(cat output errors)"
  exit 1
}

expect_one_fleet current 'ln -sfn b current'
expect_one_fleet a 'mv a old; mv b a'

# A pipe in a folder that stays where it is has to be read.
run_during current 'sleep 0.2'
if [ $code -ne 0 ] || ! cmp output from_a; then
  echo "with a slow pipe, it exited with $code: $(cat errors)"
  exit 1
fi

# The links in /dev/fd lead to a folder's files, though the folder can't be opened through them.
if [ -d /proc/self/fd ]; then
  make_fleets
  "$PROGRAM" hosts /dev/fd/7 --size large 7< a | cmp - from_a || exit 1
fi
