#!/bin/sh
# Edits templates under the built program, $PROGRAM, in the ways that real tools do.
set -eu

# wait_for FILE TEXT: waits up to twenty seconds for the file to have the text.
wait_for() {
  for _ in $(seq 200); do
    if grep -qsF -- "$2" "$1"; then return; fi
    sleep 0.1
  done
  echo "$1 never had: $2"
  cat log
  exit 1
}

mkdir in
printf 'zone Interop\nchannel Staging\nshared IOP 1\n' > in/fire.txt
timeout 120 "$PROGRAM" in out 2> log &
keeper=$!
trap 'kill $keeper 2> /dev/null || true' EXIT
wait_for out/layouts/fire.csv 'Interop,2,IOP 1,yes'

# Created, appended to, and replaced by a rename.
start=$(date +%s)
printf 'zone Interop\nshared IOP 1\n' > in/sheriff.txt
wait_for out/layouts/sheriff.csv 'Interop,2,IOP 1,yes'
echo 'channel Car' >> in/sheriff.txt
wait_for out/layouts/sheriff.csv 'Interop,1,Car,no'
sed -i s/Car/Jail/ in/sheriff.txt
wait_for out/layouts/sheriff.csv 'Interop,1,Jail,no'
test $(($(date +%s) - start)) -lt 30  # So they were reported, and not found by looking.

# An unfittable template leaves its layout alone, even while another is rebuilt.
cp -p out/layouts/fire.csv before.csv
seq -f 'channel Tac %g' 15 >> in/fire.txt
echo 'channel Court' >> in/sheriff.txt
wait_for out/report.txt 'fire (previous layout left in place): zone "Interop" has 17 channels'
wait_for out/layouts/sheriff.csv 'Interop,3,Court,no'
cmp before.csv out/layouts/fire.csv
test "$(stat -c %y before.csv)" = "$(stat -c %y out/layouts/fire.csv)"

# A slow save isn't read until it's closed.
cp out/layouts/sheriff.csv before.csv
exec 3> in/sheriff.txt
printf 'zone Interop\nchannel Marine\n' >&3
sleep 1
cmp before.csv out/layouts/sheriff.csv
echo 'shared IOP 1' >&3
exec 3>&-
wait_for out/layouts/sheriff.csv 'Interop,1,Marine,no'

# A template is edited through another of its names, which Linux doesn't report.
ln in/sheriff.txt elsewhere.txt
sleep 1
echo 'channel Dive' >> elsewhere.txt
wait_for out/layouts/sheriff.csv 'Interop,3,Dive,no'

# The whole folder is replaced, and later the output is removed.
mkdir next
printf 'zone Interop\nshared IOP 1\n' > next/ems.txt
mv in old
mv next in
wait_for out/layouts/ems.csv 'Interop,2,IOP 1,yes'
wait_for out/report.txt 'Layouts with no template'
rm -r out
touch in/ems.txt
wait_for out/layouts/ems.csv 'Interop,1,IOP 1,yes'

kill $keeper
status=0
wait $keeper || status=$?
test $status = 143  # This is how the shell reports SIGTERM.

# With its own log among the templates, it rebuilds once and waits.
timeout 120 "$PROGRAM" in out 2>> in/keeper.log &
keeper=$!
wait_for in/keeper.log '"rebuilt"'
sleep 3
test "$(grep -c '"rebuilt"' in/keeper.log)" = 1
touch in/notes.md
wait_for out/report.txt notes.md
