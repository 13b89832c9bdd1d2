#!/bin/sh
# A report that can't be written must never look like a success. $PROGRAM is the built program.
set -u

if [ ! -w /dev/full ]; then
  echo "there is no /dev/full" > "$SKIP_FILE"
  exit 0
fi

mkdir fleet
printf 'host,cluster,cores,memory_mib,disk_gib,reserve_percent\nh,a,8,8,8,0\n' > fleet/hosts.csv
printf 'guest,host,socket,cores,memory_mib,disk_gib\n' > fleet/guests.csv
printf 'host,reason\n' > fleet/maintenance.csv
printf 'size,sockets,cores,memory_mib,disk_gib\ns,1,1,1,1\n' > fleet/sizes.csv

for command in sizes clusters hosts "sizes --csv" "clusters --csv" "hosts --csv" \
  "moves --size s" "moves --size s --csv" "moves --size s --want 9"; do
  "$PROGRAM" $command fleet > /dev/full 2> errors
  code=$?
  if [ $code -ne 3 ] || ! grep -q '^stranded: the output is incomplete' errors; then
    echo "$command exited with $code: $(cat errors)"
    exit 1
  fi
done

# A limit that ended the plan is still reported.
echo i,a,4,4,4,0 >> fleet/hosts.csv
printf 'f,h,0,1,1,1\ng,h,0,1,1,1\n' >> fleet/guests.csv
echo whole,1,8,8,1 >> fleet/sizes.csv
"$PROGRAM" moves fleet --size whole --max-moves 1 > /dev/full 2> errors
code=$?
if [ $code -ne 3 ] || ! grep -q 'the next step needs 2 moves$' errors; then
  echo "a limited plan exited with $code: $(cat errors)"
  exit 1
fi
