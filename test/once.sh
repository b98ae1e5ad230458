#!/bin/sh
# Runs the built program, $PROGRAM, on real files. It starts in an empty folder.
set -eu

mkdir in
printf 'zone Interop\nchannel Staging\nshared IOP 1\n' > in/fire.txt
printf 'zone Interop\nshared IOP 1\nchannel Car to Car\n' > in/sheriff.txt
"$PROGRAM" --once in out 2> log
grep -qx 'Interop,2,IOP 1,yes' out/layouts/fire.csv
grep -qx 'Interop,2,IOP 1,yes' out/layouts/sheriff.csv

# Rebuilding one agency leaves another's file as it was, to the nanosecond.
echo 'channel Rehab' | tee -a in/fire.txt >> in/sheriff.txt
touch -d '2020-02-03 04:05:06.123456789' out/layouts/sheriff.csv
before=$(stat -c %y out/layouts/sheriff.csv; cat out/layouts/sheriff.csv)
"$PROGRAM" --once --only fire in out 2> log
grep -qx 'Interop,3,Rehab,no' out/layouts/fire.csv
test "$(stat -c %y out/layouts/sheriff.csv; cat out/layouts/sheriff.csv)" = "$before"

# Every layout keeps its owner, group and permissions, whether it changes or not.
if [ "$(id -u)" = 0 ]; then chown 1234:1234 out/layouts/*; fi
for mode in 640 664; do
  chmod $mode out/layouts/*
  before=$(stat -c '%n %u:%g %a' out/layouts/*)
  echo "channel Tac $mode" >> in/fire.txt
  (umask 022; "$PROGRAM" --once --only fire in out 2> log)
  test "$(stat -c '%n %u:%g %a' out/layouts/*)" = "$before"
done

status=0
"$PROGRAM" --once --only parks in elsewhere 2> log || status=$?
test $status = 2
test ! -e elsewhere
grep -q "^zone-keeper: there's no template for \"parks\"" log

# A stray large file is refused for its size.
truncate -s 300000000 in/dump.txt
status=0
timeout 10 "$PROGRAM" --once in out 2> log || status=$?
test $status = 1
grep -q 'dump (no layout): the template is too large' out/report.txt
rm in/dump.txt

# A named pipe doesn't hang it, among the templates or the layouts.
mkfifo in/pipe.txt
status=0
timeout 10 "$PROGRAM" --once in out 2> log || status=$?
test $status = 1
grep -q 'pipe (no layout)' out/report.txt

mkfifo out/layouts/pipe.csv
status=0
timeout 10 "$PROGRAM" --once in out 2> log || status=$?
test $status = 3
