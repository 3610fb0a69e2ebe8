#!/bin/sh
# Tests the output and exit codes of the built program, $PROGRAM. It runs in an empty folder.
set -eu

# Runs a command, saves what it prints in the files out and err, and checks its exit code.
expect_exit() {
  expected_code=$1
  shift
  code=0
  "$@" > out 2> err || code=$?
  if [ "$code" != "$expected_code" ]; then
    echo "$*: expected exit code $expected_code, but got $code: $(cat err)"
    exit 1
  fi
}

expect_text() {
  grep -qF -- "$2" "$1" || { echo "expected '$2' in $1, but got: $(cat "$1")"; exit 1; }
}

printf 'v 0 0 0\nv 4 0 0\nv 0 3 0\no a\nf 1 2 3\no b\nf 1 2 3\n' > city.obj
expect_exit 0 "$PROGRAM" pack city.obj -o city.parts
expect_text out ' 8 (4.9%)'

cat city.obj | expect_exit 0 "$PROGRAM" pack /dev/stdin -o piped.parts
cmp city.parts piped.parts

: | expect_exit 1 "$PROGRAM" pack /dev/stdin -o piped.parts
expect_text err 'the model has no faces'
cmp city.parts piped.parts

# The report moves to standard error when the packed file goes to standard output.
expect_exit 0 "$PROGRAM" pack city.obj -o /dev/stdout
cmp city.parts out
expect_text err 'bytes saved'
"$PROGRAM" pack city.obj -o /dev/stdout 2> err | cmp city.parts -

expect_exit 1 "$PROGRAM" pack city.parts
expect_text err 'line 1'

ln -s city.obj link.obj
expect_exit 2 "$PROGRAM" pack city.obj --out link.obj
expect_text err 'would overwrite the input'

expect_exit 2 sh -c '"$PROGRAM" expand city.parts >> city.parts'
cmp city.parts piped.parts

expect_exit 2 "$PROGRAM" pack missing
expect_text err 'no such file or folder'

expect_exit 0 "$PROGRAM" --help
expect_text out usage
