// Korean letters, and the syllables that they spell.
import unicode

// Each list is in Unicode's order, which `Syllable.composed` and `decompose` rely on.
pub const initials: List<Char> = "ㄱㄲㄴㄷㄸㄹㅁㅂㅃㅅㅆㅇㅈㅉㅊㅋㅌㅍㅎ".char_list()
pub const vowels: List<Char> = "ㅏㅐㅑㅒㅓㅔㅕㅖㅗㅘㅙㅚㅛㅜㅝㅞㅟㅠㅡㅢㅣ".char_list()
pub const finals: List<Char> = "ㄱㄲㄳㄴㄵㄶㄷㄹㄺㄻㄼㄽㄾㄿㅀㅁㅂㅄㅅㅆㅇㅈㅊㅋㅌㅍㅎ".char_list()

const first_composed = Int('가')

// The job that a letter has in its syllable.
pub type Place = initial | vowel | final

pub data Syllable { initial: Char, vowel: Char, final: Char? }

pub data Misspelling { word: Text, reason: Text }

pub fn Place.letters(self) -> [Char] {
  match self {
    :initial => initials
    :vowel => vowels
    :final => finals
  }
}

fn is_letter(letter: Char) -> Bool { Place.all.any(place => place.letters().has(letter)) }

pub fn as_letter(word: Str) -> Char? {
  [letter] = word.char_list() else return none
  if is_letter(letter) { letter } else { none }
}

pub fn Syllable.letter(self, place: Place) -> Char? {
  // The compiler's claims call this too, so they can't catch a slip in it.
  claim if place == :initial { result == @initial }
  claim if place == :vowel { result == @vowel }
  claim if place == :final { result == @final }

  match place {
    :initial => @initial
    :vowel => @vowel
    :final => @final
  }
}

// Returns the letters side by side, as in ㅎㅏㄴ.
pub fn Syllable.spelling(self) -> Text {
  Place.all.filter_map(place => @letter(place)).map(letter => "{letter}").join("")
}

// Returns the one character that a font would show as a block, as in 한.
pub fn Syllable.composed(self) -> Char {
  final = if @final is some(letter) { position(finals, letter) + 1 } else { 0 }
  open = position(initials, @initial) * vowels.size + position(vowels, @vowel)
  code = first_composed + open * (finals.size + 1) + final
  Char.of(u32(code)) else panic("every syllable has a character")
}

fn position(letters: [Char], letter: Char) -> Size {
  letters.find(letter) else panic("a syllable holds only letters that suit their places")
}

fn decompose(composed: Char) -> Syllable? {
  if composed is not '가'..='힣' { return none }
  number = Int(composed) - first_composed
  open = number / (finals.size + 1)
  final = number % (finals.size + 1)
  Syllable {
    initial: initials[open / vowels.size],
    vowel: vowels[open % vowels.size],
    final: if final == 0 { none } else { finals[final - 1] },
  }
}

// Returns all 11,172 syllables of modern Korean, in dictionary order.
pub fn all_syllables() -> List<Syllable> {
  var syllables = List<Syllable>()
  for initial in initials {
    for vowel in vowels {
      syllables.push(Syllable { initial, vowel, final: none })
      for final in finals { syllables.push(Syllable { initial, vowel, final }) }
    }
  }

  syllables
}

// Reads syllables that are spelled out (ㅎㅏㄴ) or composed (한). A space always ends a syllable.
pub fn read_syllables(text: Str) -> List<Syllable> {
  // Some systems pass a composed syllable as a run of joining letters.
  normalized = unicode.nfc(text)
  var syllables = List<Syllable>()
  for word in unicode.words(normalized) {
    letters = word.char_list()
    var at = 0
    while at < letters.size {
      (syllable, size) = first_syllable(word, letters[at..])
      syllables.push(syllable)
      at += size
    }
  }

  syllables
}

// Returns the syllable that `letters` begin with, and how many of them it takes.
pub fn first_syllable(word: Str, letters: [Char]) -> (Syllable, Size) {
  initial = letters[0]
  if decompose(initial) is some(syllable) { return (syllable, 1) }
  if not is_letter(initial) {
    fail Misspelling { word, reason: "{initial} isn't a modern Korean letter or syllable" }
  }

  if not initials.has(initial) {
    fail Misspelling { word, reason: "{initial} can't begin a syllable" }
  }

  if not is_vowel_at(letters, 1) {
    fail Misspelling { word, reason: "{initial} needs a vowel after it" }
  }

  // A consonant that's followed by a vowel begins the next syllable.
  vowel = letters[1]
  if letters.get(2) is some(final) and initials.has(final) and is_vowel_at(letters, 3) {
    return (Syllable { initial, vowel, final: none }, 2)
  }

  if letters.get(2) is some(final) and is_letter(final) {
    if not finals.has(final) {
      fail Misspelling { word, reason: "{final} can't end a syllable" }
    }

    return (Syllable { initial, vowel, final }, 3)
  }

  (Syllable { initial, vowel, final: none }, 2)
}

fn is_vowel_at(letters: [Char], at: Size) -> Bool {
  letters.get(at) is some(letter) and vowels.has(letter)
}
