#!/bin/sh
# Runs every modern syllable through each command of the built program, and the deepest nesting.
set -eu

studio=$(dirname "$0")/../styles/studio.hoek

expect_count() {
  found=$(grep -cF -- "$2" "$1" || true)
  [ "$found" = "$3" ] || { echo "expected '$2' on $3 lines of $1, but found $found"; exit 1; }
}

for initial in ㄱ ㄲ ㄴ ㄷ ㄸ ㄹ ㅁ ㅂ ㅃ ㅅ ㅆ ㅇ ㅈ ㅉ ㅊ ㅋ ㅌ ㅍ ㅎ; do
  for vowel in ㅏ ㅐ ㅑ ㅒ ㅓ ㅔ ㅕ ㅖ ㅗ ㅘ ㅙ ㅚ ㅛ ㅜ ㅝ ㅞ ㅟ ㅠ ㅡ ㅢ ㅣ; do
    for final in '' ㄱ ㄲ ㄳ ㄴ ㄵ ㄶ ㄷ ㄹ ㄺ ㄻ ㄼ ㄽ ㄾ ㄿ ㅀ ㅁ ㅂ ㅄ ㅅ ㅆ ㅇ ㅈ ㅊ ㅋ ㅌ ㅍ ㅎ; do
      echo "$initial$vowel$final"
    done
  done
done > syllables

"$PROGRAM" check "$studio" > checked
expect_count checked '11,172 of 11,172' 1

"$PROGRAM" explain "$studio" < syllables > explained
expect_count explained ', layout ' 11172
strokes=$(grep -c '^ ' explained)

# Each stroke that's explained is drawn once in a model, and has one number.
for command in draw sheet; do
  "$PROGRAM" $command "$studio" -o drawn < syllables
  expect_count drawn 'class="model"' 11172
  expect_count drawn '</title></path>' "$strokes"
  expect_count drawn '<circle' "$strokes"
done

# A copybook's models are its text, as one long word or as many, and its plan has the same lines.
awk '{ printf "%s", $0 }' syllables > word
awk '{ printf "%s%s", $0, NR % 3 ? "" : "! " }' syllables > words
"$PROGRAM" copybook "$studio" -o drawn < word
expect_count drawn 'class="model"' 11172
expect_count drawn 'class="tracing"' 11172
expect_count drawn '<circle' "$strokes"
expect_count drawn ', layout ' 11172
"$PROGRAM" copybook "$studio" --down --square 20 -o drawn < words
expect_count drawn 'class="model"' $((11172 + 11172 / 3))
"$PROGRAM" copybook "$studio" --down --square 20 --plan < words > plan
expect_count drawn '<rect width="20"' $(($(grep -vc '^page' plan) * 3 * 13))
[ "$(grep -v '^page' plan | tr -d '_!\n')" = "$(awk '/, layout / { printf "%s", $1 }' explained)" ]

# This style has no marks, and only has ㅏ (and so ㅘ) after ㄱ. It borrows just what it lacks.
sed -e 's/^letter ㅏ /&early when initial ㄱ /' -e 's/^mark /part /' "$studio" > partial.hoek
lacking=$((18 * 2 * 28))
"$PROGRAM" explain partial.hoek --borrow "$studio" < syllables > borrowed
expect_count borrowed ', borrowed' $lacking
sed -e 's/, borrowed$//' -e 's/ㅏ early/ㅏ/' borrowed | cmp - explained
for command in draw sheet; do
  "$PROGRAM" $command partial.hoek --borrow "$studio" -o drawn < syllables
  expect_count drawn ', borrowed' $lacking
  expect_count drawn '<circle' "$strokes"
done
"$PROGRAM" copybook partial.hoek --borrow "$studio" -o drawn < words
expect_count drawn ', borrowed' $((lacking + 1))

# The smallest squares, in the largest set.
"$PROGRAM" copybook "$studio" 가. --square 0.02 --brush 0.01 --trace 9 --blank 9 --down -o drawn
expect_count drawn '<rect width="0.02"' $((13200 * 19))

# Parts and boxes can each be nested 1,000 deep.
awk 'BEGIN {
  print "layout a when final none { draw initial  draw vowel }"
  print "letter ㅇ { draw p999 }  letter ㅣ { draw p999 }"
  for (i = 2; i <= 999; i++) print "part p" i " { draw p" i - 1 " }"
  printf "part p1 { "
  for (i = 1; i <= 999; i++) printf "down { 1: "
  printf "stroke 0,0 to 100,100"
  for (i = 0; i <= 999; i++) printf " }"
}' > deep.hoek
"$PROGRAM" sheet deep.hoek 이 -o drawn
expect_count drawn '<circle' 2
"$PROGRAM" sheet deep.hoek 인 --borrow "$studio" -o drawn
expect_count drawn ', borrowed' 1
"$PROGRAM" check deep.hoek > checked || [ $? = 1 ]
expect_count checked '1 of 11,172' 1
