#!/bin/sh
# Runs the built program, $PROGRAM, in an empty folder.
set -e

# Every grade makes a puzzle for each of these numbers, up to the largest that there is.
for grade in easy medium hard; do
  for seed in $(seq 0 49) 9223372036854775807; do
    "$PROGRAM" sheet --seed "$seed" --grade "$grade" > sheet.svg
    "$PROGRAM" key --seed "$seed" --grade "$grade" > key.svg
    grep -q "puzzle no. $seed<" sheet.svg
    grep -q 'The mistake is scrap [A-R]\.' key.svg
  done

  "$PROGRAM" save puzzles --seed "$seed" --grade "$grade"
  cmp sheet.svg "puzzles/$grade-$seed-sheet.svg"
  cmp key.svg "puzzles/$grade-$seed-key.svg"
done

"$PROGRAM" save random
test "$(ls random | wc -l)" -eq 2

# The largest class has a page of answers for every ten pupils, and a key and a sheet for each.
seq -f '%040g: hard' 200 > pupils.txt
"$PROGRAM" class set pupils.txt --seed "$seed" > report
test "$(wc -l < report)" -eq 203
test "$(grep -c '^<svg' "set/class-$seed-answers.html")" -eq 20
test "$(grep -c '^<svg' "set/class-$seed-keys.html")" -eq 200
test "$(grep -c '^<svg' "set/class-$seed-sheets.html")" -eq 200

# With a start, each of those pupils has a year filled in.
"$PROGRAM" class started pupils.txt --seed "$seed" --start > started-report 2> notices
cmp report started-report
cmp "set/class-$seed-answers.html" "started/class-$seed-answers.html"
cmp "set/class-$seed-keys.html" "started/class-$seed-keys.html"
test "$(grep -c 'One year is filled in' "started/class-$seed-sheets.html")" -eq 200
test ! -s notices
