#!/bin/sh
# A folder must not be corrected against itself, by any names or links.
set -e
cp -RL "$(dirname "$0")/../example" records
ln -s records current
ln -s current chained
ln -s "$PWD/records" absolute
ln -s . here
ln -s . records/itself

names="records ./records/ records/. current chained absolute here/records records/itself"
for paid in $names "$PWD/records"; do
  for folder in $names "$PWD/records"; do
    code=0
    "$PROGRAM" correct "$paid" "$folder" 2027-04 > output 2> errors || code=$?
    if [ $code -ne 2 ] || [ -s output ] || ! grep -q "same folder" errors; then
      echo "correct $paid $folder exited with $code" >&2
      exit 1
    fi
  done
done

# A separate copy is accepted, even inside the folder.
mkdir records/paid
cp records/*.csv records/paid
"$PROGRAM" correct current/paid current 2027-04 > output
grep -q "^Owners' payments  *0  1,340  1,340$" output

# If the two can't be compared, a refusal is still about PAID first.
ln -s loop loop
"$PROGRAM" correct records loop 2027-04 2>&1 | grep -q "^solar-pool: loop: "
"$PROGRAM" correct records loop 2027-05 2>&1 | grep -q "^solar-pool: records: there are no readings"
