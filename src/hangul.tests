fn composed(text: Str) -> Text {
  read_syllables(text).map(syllable => "{syllable.composed()}").join("")
}

test "syllables can be spelled out, composed or mixed" {
  expect read_syllables("ㅎㅏㄴ") == [Syllable { initial: 'ㅎ', vowel: 'ㅏ', final: 'ㄴ' }]
  expect read_syllables("소") == [Syllable { initial: 'ㅅ', vowel: 'ㅗ', final: none }]
  expect composed("ㄷㅏㄺ 과\nㄱㅗ양ㅇㅣ") == "닭과고양이"
  expect composed(" \n") == ""
}

test "a consonant before a vowel begins the next syllable" {
  expect composed("ㄴㅏㅁㅜ") == "나무"
  expect composed("ㅎㅏㄴㄱㅡㄹ") == "한글"
  expect composed("ㅇㅗㅃㅏ") == "오빠"
}

test "every syllable reads back, and agrees with Unicode's own tables" {
  syllables = all_syllables()
  expect syllables.size == 11_172
  for syllable in syllables {
    block = "{syllable.composed()}"
    expect read_syllables("{syllable.spelling()} {block} {unicode.nfd(block)}")
      == [syllable, syllable, syllable]
    expect unicode.nfkc("{syllable.initial}{syllable.vowel}")
      == "{Syllable { ..syllable, final: none }.composed()}"
  }

  expect composed("ㄱㅏㄳ ㄱㅏㄵ ㄱㅏㄶ ㄱㅏㄻ ㄱㅏㄼ ㄱㅏㄽ ㄱㅏㄾ ㄱㅏㄿ ㄱㅏㅀ ㄱㅏㅄ ㅎㅣㅎ")
    == "갃갅갆갊갋갌갍갎갏값힣"
}

test "a misspelling names its word and its letter" {
  (word, reason) = each(
    ("ㅏ", "ㅏ can't begin a syllable"),
    ("ㄳㅏ", "ㄳ can't begin a syllable"),
    ("ㄱ", "ㄱ needs a vowel after it"),
    ("가ㄴ", "ㄴ needs a vowel after it"),
    ("ㄷㅏㄹㄱ", "ㄱ needs a vowel after it"),
    ("ㄱㅏㄸ", "ㄸ can't end a syllable"),
    ("ㄱㅗㅏ", "ㅏ can't end a syllable"),
    ("ㄱㅏ!", "! isn't a modern Korean letter or syllable"),
  )
  expect read_syllables("가 {word} 나") fails Misspelling { word, reason }
}
