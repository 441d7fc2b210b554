// Reads the `when` of a rule, and the groups of letters that it can name.
part of parser

fn Parser.group(edit self) {
  start = @next_offset()
  name = @new_name("group")
  if name is "and" | "not" | "any" | "none" {
    fail @input.error_at(start, "`{name}` has a meaning in conditions, so it can't name a group")
  }

  if @groups.has(name) {
    fail @input.error_at(start, "there's already a group named {name}")
  }

  @input.expect_token("\{")
  var letters = List<Char>()
  while not @input.eat_token("}") {
    for letter in @letter_or_group() { letters.push_unique(letter) }
  }

  @groups[name] = letters
}

fn Parser.letter_or_group(edit self) -> List<Char> {
  start = @next_offset()
  word = @word()
  if word.is_empty() { fail @input.error_at(start, "expected a letter or a group") }
  if as_letter(word) is some(letter) { return [letter] }
  @groups.get(word)
    else fail @input.error_at(start, "{word} isn't one letter, or a group that's defined above")
}

// A layout is for a whole syllable, so `as` would mean nothing there.
fn Parser.condition(edit self, allows_as: Bool) -> Condition {
  var condition = Condition.always()
  start = @next_offset()
  if not @eat_keyword("when") { return condition }
  @clause(edit condition, allows_as)
  while @eat_keyword("and") { @clause(edit condition, allows_as) }
  if condition.is_impossible() {
    fail @input.error_at(start, "no syllable meets this condition")
  }

  condition
}

fn Parser.clause(edit self, edit condition: Condition, allows_as: Bool) {
  start = @next_offset()
  if @eat_keyword("as") {
    if not allows_as {
      fail @input.error_at(start, "`as` is for letters and parts, not layouts")
    }

    var places: List<Place> = [@place("expected `initial`, `vowel` or `final`")]
    while @is_in_clause() {
      places.push(@place("expected `initial`, `vowel`, `final` or `and`"))
    }

    condition.keep_places(places)
    return
  }

  place = @place("expected `initial`, `vowel`, `final` or `as`")
  is_negated = @eat_keyword("not")
  var listed = @letters_for(place)
  while @is_in_clause() { listed.append(@letters_for(place)) }
  condition.keep_letters(place, letter => listed.has(letter) != is_negated)
}

fn Parser.is_in_clause(self) -> Bool { @peek_word() is not "" | "and" }

fn Parser.place(edit self, expected: Str) -> Place {
  start = @next_offset()
  Place.from_name(@word()) else fail @input.error_at(start, expected)
}

// Reads one word of a clause. In the result, none stands for having no final.
fn Parser.letters_for(edit self, place: Place) -> List<Char?> {
  if place == :final and @eat_keyword("none") { return [none] }
  if @eat_keyword("any") { return place.letters().map(letter => some(letter)) }
  start = @next_offset()
  word = @peek_word()
  letters = @letter_or_group()
  if not letters.any(letter => place.letters().has(letter)) {
    fail @input.error_at(start, "{word} can't be a syllable's {place.name}")
  }

  letters.map(letter => some(letter))
}
