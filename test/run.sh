#!/bin/sh
# Tests the output and exit codes of the built program, $PROGRAM. It runs in an empty folder.
set -eu

# Runs a command, saves what it prints in the files out and err, and checks its exit code.
expect_exit() {
  expected_code=$1
  shift
  code=0
  "$@" > out 2> err || code=$?
  if [ "$code" != "$expected_code" ]; then
    echo "$*: expected exit code $expected_code, but got $code: $(cat err)"
    exit 1
  fi
}

expect_text() {
  grep -qF -- "$2" "$1" || { echo "expected '$2' in $1, but got: $(cat "$1")"; exit 1; }
}

printf 'stake: 0,0\nrope: 5\n' > field.txt
expect_exit 0 "$PROGRAM" field.txt -o field.svg
expect_text out '5 m of rope'
expect_text field.svg "</svg>"

expect_exit 2 "$PROGRAM" missing
expect_text err 'no such file or folder'

expect_exit 0 "$PROGRAM" --help
expect_text out usage

# The picture is never saved over the field, by any name for either. A copy may be replaced.
cp field.txt kept.txt
ln -s field.txt symbolic.txt
ln field.txt hard.txt
for input in field.txt symbolic.txt hard.txt /dev/stdin -; do
  for output in field.txt "$PWD/field.txt" symbolic.txt hard.txt; do
    expect_exit 2 "$PROGRAM" "$input" -o "$output" < field.txt
    expect_text err "own file"
    cmp field.txt kept.txt
  done

  cp field.txt copy.txt
  expect_exit 0 "$PROGRAM" "$input" -o copy.txt < field.txt
  expect_text copy.txt "</svg>"
done

cat field.txt | expect_exit 0 "$PROGRAM" - -o piped.svg
cmp piped.svg field.svg

ln -s loop loop
expect_exit 3 "$PROGRAM" field.txt -o loop

# A full disk is a failure, whether it loses the picture or the report.
expect_exit 3 sh -c '"$PROGRAM" field.txt > /dev/full'
expect_exit 3 sh -c '"$PROGRAM" field.txt -o field.svg > /dev/full'
expect_exit 3 sh -c '"$PROGRAM" field.txt 2> /dev/full'
