// Writes a space between words, and a slash between paragraphs.
fn reread(text: Str) -> Text {
  read(text)
    .map(words => words.map(word => word.map(sign => "{sign.char()}").join("")).join(" "))
    .join("/")
}

test "marks follow syllables, however those are spelled" {
  expect reread("안녕하세요! ㄴㅏ,ㄴㅓㄴ?! {unicode.nfd("글")}...") == "안녕하세요! 나,넌?! 글..."
  expect read("가.,!?")[0][0][1..]
    == [:mark(:period), :mark(:comma), :mark(:exclamation), :mark(:question)]
}

test "any line break begins a paragraph, and lines without words are skipped" {
  end = each("\n", "\r\n", "\r", "\u{b}", "\u{c}", "\u{85}", "\u{2028}", "\u{2029}")
  expect reread("{end}가 나{end}다{end} \t{end}{end} 라 {end}") == "가 나/다/라"
  expect read(" {end} ").is_empty()
}

test "other white space only ends a word" {
  expect reread("가{each("   ", "\t", "\u{a0}", "\u{3000}")}나") == "가 나"
}

test "a stray mark, other punctuation and a misspelling are refused" {
  (word, reason) = each(
    ("!", "! has to come right after a syllable or another mark"),
    ("...가", ". has to come right after a syllable or another mark"),
    ("가;", "; isn't a modern Korean letter or syllable"),
    ("가！", "！ isn't a modern Korean letter or syllable"),
    ("ㄱ.ㅏ", "ㄱ needs a vowel after it"),
    ("ㄱㅏ.ㄴ", "ㄴ needs a vowel after it"),
  )
  expect read("{each("", "가 ", "가.\n")}{word} 나") fails Misspelling { word, reason }
}
