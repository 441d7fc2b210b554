// When a rule applies, and which rule wins when several do.
import ./hangul { Place, Syllable }

// Where a shape is wanted: in which syllable, and as a part of which of its letters.
pub data Context { syllable: Syllable, place: Place }

// The contexts in which a rule applies.
//
// The place and the final letter are kept in pairs because they aren't independent. Nothing is
// drawn as the final of a syllable that has none, so `as final` is narrower than `final any`.
pub type Condition {
  initials: Set<Char>,
  vowels: Set<Char>,
  places_and_finals: Set<(Place, Char?)>,
}

// A layout, or one variant of a letter or a part.
pub data Rule<T> { source: Source, condition: Condition, steps: List<T> }

// How to find a rule in the teacher's file.
pub data Source { name: Text, line: Int }

// The numbers are positions in the list of rules.
pub type Choice = winner(Size) | tie(List<Size>) | no_match

// The claims about choosing are all in terms of `matches`. Those on `always`, `keep_places` and
// `keep_letters` say what it has to answer for every condition that a style can have.
pub fn Condition.always() -> Condition {
  claim every context: Context { result.matches(context) == is_real(context) }

  var places_and_finals = Set<(Place, Char?)>()
  for done, place in Place.all {
    invariant every pair: (Place, Char?) {
      places_and_finals.has(pair) == (Place.all[..done].has(pair.0) and can_occur(pair.0, pair.1))
    }

    if place != :final { places_and_finals.add((place, none)) }
    spec before = places_and_finals
    for at, final in hangul.finals {
      invariant every pair: (Place, Char?) {
        places_and_finals.has(pair)
          == (before.has(pair)
            or (pair.0 == place and pair.1 is some(letter) and hangul.finals[..at].has(letter)))
      }

      places_and_finals.add((place, final))
    }
  }

  Condition { initials: Set.of(hangul.initials), vowels: Set.of(hangul.vowels), places_and_finals }
}

// Whether it's a modern syllable, and has a letter in that place.
spec fn is_real(context: Context) -> Bool {
  hangul.initials.has(context.syllable.initial)
    and hangul.vowels.has(context.syllable.vowel)
    and can_occur(context.place, context.syllable.final)
}

spec fn can_occur(place: Place, final: Char?) -> Bool {
  if final is some(letter) { hangul.finals.has(letter) } else { place != :final }
}

pub fn Condition.matches(self, context: Context) -> Bool {
  @initials.has(context.syllable.initial)
    and @vowels.has(context.syllable.vowel)
    and @places_and_finals.has((context.place, context.syllable.final))
}

pub fn Condition.is_impossible(self) -> Bool {
  @initials.is_empty() or @vowels.is_empty() or @places_and_finals.is_empty()
}

// Returns whether it holds for any syllable that has a final, or for any that has none.
pub fn Condition.allows(self, has_final: Bool) -> Bool {
  claim every context: Context {
    if @matches(context) and (context.syllable.final is not none) == has_final { result }
  }

  @places_and_finals.any(((_, final)) => (final is not none) == has_final)
}

// Keeps only the contexts in which the shape is drawn in one of these places.
pub fn Condition.keep_places(edit self, places: [Place]) {
  claim every context: Context {
    @matches(context) == ((old self).matches(context) and places.has(context.place))
  }

  @places_and_finals.retain(((place, _)) => places.has(place))
}

// Keeps only the syllables whose letter in a place passes a test, which gets none for no final.
pub fn Condition.keep_letters(edit self, place: Place, is_kept: fn(Char?) -> Bool) {
  claim every context: Context {
    @matches(context) == ((old self).matches(context) and is_kept(context.syllable.letter(place)))
  }

  match place {
    :initial => @initials.retain(initial => is_kept(initial))
    :vowel => @vowels.retain(vowel => is_kept(vowel))
    :final => @places_and_finals.retain(((_, final)) => is_kept(final))
  }
}

// This is what "more specific" means. The code works it out without trying every context.
pub spec fn is_more_specific(narrow: Condition, wide: Condition) -> Bool {
  implies(narrow, wide) and not implies(wide, narrow)
}

pub spec fn implies(narrow: Condition, wide: Condition) -> Bool {
  every context: Context {
    if narrow.matches(context) { wide.matches(context) }
  }
}

pub spec fn is_most_specific<T>(rules: [Rule<T>], at: Int, context: Context) -> Bool {
  0 <= at < rules.size and rules[at].condition.matches(context) and every other in 0..rules.size {
    if other != at and rules[other].condition.matches(context) {
      is_more_specific(rules[at].condition, rules[other].condition)
    }
  }
}

fn Condition.is_within(self, wide: Condition) -> Bool {
  wide.initials.has_all(@initials)
    and wide.vowels.has_all(@vowels)
    and wide.places_and_finals.has_all(@places_and_finals)
}

// Returns whether both conditions match, and this is the more specific one.
fn Condition.beats(self, other: Condition, context: Context) -> Bool {
  claim result == (@matches(context) and other.matches(context) and is_more_specific(self, other))

  if not (@matches(context) and other.matches(context)) { return false }
  proof within_means_implies(self, other, context)
  @is_within(other) and not other.is_within(self)
}

// If a set has an item that the wider one lacks, changing that item in `example` gives a context
// that only the narrow condition matches.
proof fn within_means_implies(narrow: Condition, wide: Condition, example: Context) {
  require narrow.matches(example)
  claim narrow.is_within(wide) == implies(narrow, wide)

  spec syllable = example.syllable
  prove every initial in narrow.initials {
    narrow.matches(Context { ..example, syllable: Syllable { ..syllable, initial } })
  }

  prove every vowel in narrow.vowels {
    narrow.matches(Context { ..example, syllable: Syllable { ..syllable, vowel } })
  }

  prove every pair in narrow.places_and_finals {
    narrow.matches(Context { place: pair.0, syllable: Syllable { ..syllable, final: pair.1 } })
  }
}

pub fn choose<T>(rules: [Rule<T>], context: Context) -> Choice {
  claim if result is :winner(at) { is_most_specific(rules, at, context) }
  claim every at in 0..rules.size {
    if is_most_specific(rules, at, context) { result == :winner(at) }
  }

  claim (result is :no_match) == every rule in rules { not rule.condition.matches(context) }

  // A tie names exactly the matching rules that no other matching rule is more specific than.
  claim if result is :tie(tied) {
    every at in tied { at < rules.size }
  }

  claim if result is :tie(tied) {
    every at in 0..rules.size {
      tied.has(at)
        == (rules[at].condition.matches(context) and every other in rules {
          not (other.condition.matches(context)
            and is_more_specific(other.condition, rules[at].condition))
        })
    }
  }

  var matching = List<Size>()
  for at, rule in rules {
    invariant every done in matching { done < at and rules[done].condition.matches(context) }
    invariant every done in 0..at {
      if rules[done].condition.matches(context) { matching.has(done) }
    }

    if rule.condition.matches(context) { matching.push(at) }
  }

  if matching.is_empty() { return :no_match }
  for at in matching {
    if wins(rules, at, context) { return :winner(at) }
  }

  :tie(
    matching.filter(
      at => not rules.any(other => other.condition.beats(rules[at].condition, context))
    )
  )
}

fn wins<T>(rules: [Rule<T>], at: Size, context: Context) -> Bool {
  require at < rules.size
  claim result == is_most_specific(rules, at, context)

  condition = rules[at].condition
  for other, rival in rules {
    if other == at or not rival.condition.matches(context) { continue }
    if not condition.beats(rival.condition, context) { return false }
  }

  condition.matches(context)
}
