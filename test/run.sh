#!/bin/sh
# Tests the exit codes of the built program, $PROGRAM. It runs in an empty folder.
set -eu

# Runs a command, saves what it prints in the files out and err, and checks its exit code.
expect_exit() {
  expected_code=$1
  shift
  code=0
  "$@" > out 2> err || code=$?
  if [ "$code" != "$expected_code" ]; then
    echo "$*: expected exit code $expected_code, but got $code: $(cat err)"
    exit 1
  fi
}

expect_text() {
  grep -qF -- "$2" "$1" || { echo "expected '$2' in $1, but got: $(cat "$1")"; exit 1; }
}

cat > parts <<END
product app
  linked: lib
component lib
  license: Shared
END
cat > table <<END
obligation share
  means: share alike
  passes: linked
license Shared
  imposes: share
  conflicts: nothing
license Closed
  imposes: nothing
  conflicts: share
END

expect_exit 0 "$PROGRAM" parts table Shared
expect_text out 'Shared works.'

expect_exit 1 "$PROGRAM" parts table Closed
expect_text out 'app -linked-> lib'

expect_exit 2 "$PROGRAM" missing table Shared
expect_text err 'no such file or folder'

if [ -w /dev/full ]; then
  expect_exit 3 sh -c '"$PROGRAM" parts table Shared > /dev/full'
  expect_text err 'the report is incomplete'
fi

expect_exit 0 "$PROGRAM" --help
expect_text out usage
