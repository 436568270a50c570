#!/bin/sh
# Runs the built program, $PROGRAM, in an empty folder.
set -e

# Every grade makes a puzzle for each of these numbers, up to the largest that there is.
for grade in easy medium hard; do
  for seed in $(seq 0 49) 9223372036854775807; do
    "$PROGRAM" sheet --seed "$seed" --grade "$grade" > sheet.svg
    "$PROGRAM" key --seed "$seed" --grade "$grade" > key.svg
    grep -q "puzzle no. $seed<" sheet.svg
    grep -q 'The mistake is scrap [A-R]\.' key.svg
  done

  "$PROGRAM" save puzzles --seed "$seed" --grade "$grade"
  cmp sheet.svg "puzzles/$grade-$seed-sheet.svg"
  cmp key.svg "puzzles/$grade-$seed-key.svg"
done

"$PROGRAM" save random
test "$(ls random | wc -l)" -eq 2
