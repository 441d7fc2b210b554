#!/bin/sh
# Tests that --out never overwrites a style or the file on standard input, by whatever name and
# however that was given, and that other outputs are still written.
set -eu

cat > small.hoek <<'END'
layout beside when final none { across { 1: draw initial  1: draw vowel } }
letter ㄴ { stroke 0,0 to 0,100 to 100,100 }
letter ㅣ { stroke 50,0 to 50,100 }
END

cp "$(dirname "$0")/../styles/studio.hoek" other.hoek
echo 니 > lesson
printf 'Lesson 1\n니\n' > titled

fail() { echo "$*"; exit 1; }

# Reads that many lines of standard input, and then runs the program on the rest.
after_lines() {
  for _ in $(seq "$1"); do read -r line; done
  shift
  "$PROGRAM" "$@" 2> err
}

# Chooses the file that expect_refusal watches, and what a refusal calls it. The links soft and hard
# then lead to it.
watch_file() {
  watched=$1
  message="--out would overwrite $2"
  cp "$watched" before
  ln -sf "$watched" soft
  ln -f "$watched" hard
}

# Takes the redirection that the caller used, for its report, and then after_lines' arguments.
expect_refusal() {
  attempt="$watched, with $*"
  shift
  code=0
  after_lines "$@" || code=$?
  [ $code = 2 ] || fail "$attempt: expected exit code 2, but got $code: $(cat err)"
  [ "$(cat err)" = "$message" ] || fail "$attempt: expected '$message', but got: $(cat err)"
  for kept in "$watched" soft hard; do cmp before "$kept"; done
}

# Runs a command on the lesson, with each name of the watched file as its --out.
expect_each_name_refused() {
  for name in "$watched" "./$watched" "$PWD/$watched" soft hard; do
    expect_refusal '<' 0 "$@" -o "$name" < lesson
  done
}

for command in sheet draw copybook 'copybook --plan'; do
  watch_file lesson 'the syllables'
  expect_each_name_refused $command small.hoek

  watch_file other.hoek 'the style to borrow from'
  expect_each_name_refused $command small.hoek --borrow other.hoek

  watch_file small.hoek 'the style'
  expect_each_name_refused $command small.hoek

  # A style on standard input is still called a style.
  expect_refusal '<' 0 $command small.hoek 니 -o small.hoek < small.hoek

  # A script may take a lesson's title first. What's left to read is then a lesson, a misspelling or
  # nothing. The style has no rule for 기.
  watch_file titled 'the syllables'
  for syllables in '' 니 기; do
    for name in titled ./titled "$PWD/titled" soft hard; do
      for lines in 1 0 2; do
        expect_refusal '<' $lines $command small.hoek $syllables -o "$name" < titled
        expect_refusal '<>' $lines $command small.hoek $syllables -o "$name" <> titled
      done

      expect_refusal '0>>' 0 $command small.hoek $syllables -o "$name" 0>> titled
    done
  done

  # Another file is replaced, even one with the same contents, by what's left of the lesson.
  "$PROGRAM" $command small.hoek 니 > wanted
  cp titled copied
  after_lines 1 $command small.hoek -o copied < titled
  cmp wanted copied
  cp lesson copied
  "$PROGRAM" $command small.hoek -o copied < lesson
  cmp wanted copied
  [ "$command" = 'copybook --plan' ] || grep -qF '니 (ㄴㅣ)' copied || fail "$command didn't draw 니"

  # Syllables that are given as arguments leave standard input for the next command.
  { "$PROGRAM" $command small.hoek 니 -o copied; cat > rest; } < titled
  cmp titled rest

  # A device can be both, and there needn't be any input.
  "$PROGRAM" $command small.hoek 니 -o /dev/null < /dev/null
  "$PROGRAM" $command small.hoek 니 -o copied <&-
  echo 니 | "$PROGRAM" $command small.hoek -o copied
  cmp wanted copied
done
