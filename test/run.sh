#!/bin/sh
# Tests the output and exit codes of the built program, $PROGRAM. It runs in an empty folder.
set -eu

# Runs a command, saves what it prints in the files out and err, and checks its exit code.
expect_exit() {
  expected_code=$1
  shift
  code=0
  "$@" > out 2> err || code=$?
  if [ "$code" != "$expected_code" ]; then
    echo "$*: expected exit code $expected_code, but got $code: $(cat err)"
    exit 1
  fi
}

expect_text() {
  grep -qF -- "$2" "$1" || { echo "expected '$2' in $1, but got: $(cat "$1")"; exit 1; }
}

examples=$(dirname "$0")/../examples
python3 "$examples/samples.py" 100 > results.bin
size=$(wc -c < results.bin)

# The root's row and the unreachable bytes add up to the input.
expect_exit 0 "$PROGRAM" "$examples/search.fbs" results.bin
test "$(tr -d , < out | awk '/ Results$|unreachable/ { sum += $1 } END { print sum }')" = "$size"
cat results.bin | "$PROGRAM" "$examples/search.fbs" | diff - out

head -c $((size - 1)) results.bin > cut.bin
expect_exit 1 "$PROGRAM" "$examples/search.fbs" cut.bin
expect_text err 'cut.bin: message 100'

expect_exit 2 "$PROGRAM" missing
expect_text err 'no such file or folder'

expect_exit 3 sh -c '"$PROGRAM" "$1" results.bin > /dev/full' sh "$examples/search.fbs"
expect_text err 'output was lost'

expect_exit 0 "$PROGRAM" --help
expect_text out usage
