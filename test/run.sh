#!/bin/sh
# Tests the output and exit codes of the built program, $PROGRAM. It runs in an empty folder.
set -eu

# Runs a command, saves what it prints in the files out and err, and checks its exit code.
expect_exit() {
  expected_code=$1
  shift
  code=0
  "$@" > out 2> err || code=$?
  if [ "$code" != "$expected_code" ]; then
    echo "$*: expected exit code $expected_code, but got $code: $(cat err)"
    exit 1
  fi
}

expect_text() {
  grep -qF -- "$2" "$1" || { echo "expected '$2' in $1, but got: $(cat "$1")"; exit 1; }
}

cat > small.hoek <<'END'
layout beside when final none { across { 1: draw initial  1: draw vowel } }
letter ㄴ { stroke 0,0 to 0,100 to 100,100 }
letter ㅣ { stroke 50,0 to 50,100 }
END

expect_exit 0 "$PROGRAM" explain small.hoek ㄴㅣ
expect_text out '2  vowel    ㅣ (line 3)'

expect_exit 1 "$PROGRAM" explain small.hoek 기
expect_text err 'no rule for ㄱ applies'

expect_exit 2 "$PROGRAM" explain missing.hoek 니
expect_text err 'no such file or folder'

expect_exit 0 "$PROGRAM" --help
expect_text out usage

# The style to borrow from can be in another folder.
studio=$(dirname "$0")/../styles/studio.hoek
expect_exit 0 "$PROGRAM" explain small.hoek 기 --borrow "$studio"
expect_text out ', borrowed'
