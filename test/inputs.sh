#!/bin/sh
# Tests that no command overwrites the file on its standard input, however that was given, and that
# other outputs are still written.
set -eu

cat > small.hoek <<'END'
layout beside when final none { across { 1: draw initial  1: draw vowel } }
letter ㄴ { stroke 0,0 to 0,100 to 100,100 }
letter ㅣ { stroke 50,0 to 50,100 }
END

printf 'Lesson 1\n니\n' > before
cp before lesson
ln -s lesson soft
ln lesson hard

fail() { echo "$*"; exit 1; }

# Reads that many lines of standard input, and then runs the program on the rest.
after_lines() {
  for _ in $(seq "$1"); do read -r line; done
  shift
  "$PROGRAM" "$@" 2> err
}

expect_refusal() {
  code=0
  after_lines "$@" || code=$?
  [ $code = 2 ] || fail "$opened lesson, after $*: expected exit code 2, but got $code: $(cat err)"
  grep -qF -- '--out would overwrite' err || fail "$opened lesson, after $*: $(cat err)"
  for kept in lesson soft hard; do cmp before $kept; done
}

# What's left to read is a lesson, a misspelling or nothing. The style has no rule for 기.
for command in sheet draw copybook 'copybook --plan'; do
  for syllables in '' 니 기; do
    for name in lesson ./lesson "$PWD/lesson" soft hard; do
      for lines in 1 0 2; do
        opened='<'
        expect_refusal $lines $command small.hoek $syllables -o "$name" < lesson
        opened='<>'
        expect_refusal $lines $command small.hoek $syllables -o "$name" <> lesson
      done

      opened='0>>'
      expect_refusal 0 $command small.hoek $syllables -o "$name" 0>> lesson
    done
  done

  # Another file is replaced, even one with the same contents, by what's left of the lesson.
  "$PROGRAM" $command small.hoek 니 > wanted
  cp before copied
  after_lines 1 $command small.hoek -o copied < lesson
  cmp wanted copied

  # Syllables that are given as arguments leave standard input for the next command.
  { "$PROGRAM" $command small.hoek 니 -o copied; cat > rest; } < lesson
  cmp before rest

  # A device can be both, and there needn't be any input.
  "$PROGRAM" $command small.hoek 니 -o /dev/null < /dev/null
  "$PROGRAM" $command small.hoek 니 -o copied <&-
  echo 니 | "$PROGRAM" $command small.hoek -o copied
  cmp wanted copied
done
