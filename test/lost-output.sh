#!/bin/sh
# Runs the built program, $PROGRAM, with a standard output that can't be written.
set -e

# Descriptor 4 is a pipe whose reader has gone, and 5 refuses every write, as a full disk does.
mkfifo pipe
exec 3<> pipe 4> pipe 3<&- 5< /dev/null

printf 'Ada\nBen\n' > pupils.txt
"$PROGRAM" class whole pupils.txt --seed 7

expect_failure() {
  code=0
  "$PROGRAM" "$@" >&"$output" 2> errors || code=$?
  if [ "$code" -ne 1 ] || ! grep -q '^historian: "standard output"' errors; then
    echo "historian $* >&$output exited with $code, and said: $(cat errors)"
    exit 1
  fi
}

for output in 4 5; do
  expect_failure sheet --seed 7
  expect_failure key --seed 7
  expect_failure save "saved-$output" --seed 7

  # Only the report was lost, so both pages are there.
  "$PROGRAM" sheet --seed 7 | cmp - "saved-$output/medium-7-sheet.svg"
  "$PROGRAM" key --seed 7 | cmp - "saved-$output/medium-7-key.svg"

  expect_failure class "class-$output" pupils.txt --seed 7
  diff -r whole "class-$output"

  expect_failure --help
  expect_failure save --help
done
