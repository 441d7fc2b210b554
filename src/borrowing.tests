import ./hangul
import ./parser

const small = `layout open when final none { draw initial  draw vowel }  part later {}`
  + `letter ㄱ { stroke 0,0 to 1,1 }  letter ㅅ { draw later }  letter ㅏ { stroke 0,0 to 2,2 }`
  + `letter ㄷ wide when vowel ㅏ { stroke 0,0 to 3,3 }  letter ㅣ { stroke 0,0 to 4,4 }`
  + `mark period { stroke 5,5 to 5,5 }`

const tied_giyeok = `letter ㄱ first when as initial { stroke 0,0 to 6,6 }`
  + `letter ㄱ open when final none { stroke 0,0 to 7,7 }`

const studio_text: Str = embed "../styles/studio.hoek"

fn sign_for(char: Str) -> Sign { passage.read("가{char}")[0][0][1] }

test "what her style can draw is hers, whatever the lender would do with it" {
  own = parser.parse(small)
  lender = parser.parse(each(studio_text, "", small + tied_giyeok))
  for sign in ["가", "다", "."].map(char => sign_for(char)) {
    expect block_for(own, lender, sign) == compiler.compile_sign(own, sign)
    expect not block_for(own, lender, sign).is_borrowed
  }
}

test "a missing letter, variant, layout or mark is borrowed, and so is a blank letter" {
  own = parser.parse(small)
  studio = parser.parse(studio_text)
  for sign in ["나", "디", "각", "!", "시"].map(char => sign_for(char)) {
    expect block_for(own, studio, sign)
      == Block { ..compiler.compile_sign(studio, sign), is_borrowed: true }
    expect block_for(own, none, sign) fails Refusal { lender: none, .. }
  }
}

test "two styles' letters are never put together, and each has its own reason" {
  lender = parser.parse(
    `layout open when final none { draw initial  draw vowel }  letter ㄴ { stroke 0,0 to 8,8 }`
  )
  expect block_for(parser.parse(small), lender, sign_for("나")) fails Refusal {
    own: :no_rule(:shape("ㄴ")),
    lender: some(:no_rule(:shape("ㅏ"))),
  }
}

test "a tie between her variants or her layouts isn't borrowed" {
  extra = each(tied_giyeok, `layout again when final none { draw initial  draw vowel }`)
  expect block_for(
    parser.parse(small + extra),
    parser.parse(studio_text),
    sign_for("가"),
  ) fails Refusal { own: :tie(_, _), lender: none }
}

test "a tie in the lender isn't drawn on a guess" {
  expect block_for(
    parser.parse(""),
    parser.parse(small + tied_giyeok),
    sign_for("가"),
  ) fails Refusal { own: :no_rule(:layout), lender: some(:tie(:shape("ㄱ"), _)) }
}
