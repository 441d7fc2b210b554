// A teacher's style: her letters, parts, layouts and marks, once they've been read from her file.
import ./geometry { Frame, Trace }
import ./hangul { Place }
import ./paper { Sizes }
import ./passage { Mark }
import ./variants { Rule, Source }

// Boxes and parts are followed by recursion. This is far deeper than a style needs, and fits the
// stack.
pub const max_nesting = 1000

// One thing that a letter or a part does: a stroke of its own, or another shape in a frame.
pub type Step = stroke(Trace) | shape(Text, Frame)

// Where a layout puts one of the syllable's letters.
pub data Slot { place: Place, frame: Frame }

// A mark has no variants and draws no other shape, so its strokes are all that there is to it.
pub data MarkRule { source: Source, traces: List<Trace> } where not traces.is_empty()

pub data Style {
  sizes: Sizes,
  layouts: List<Rule<Slot>>,
  shapes: Map<Text, List<Rule<Step>>>,  // the variants of each letter and part, by its name
  marks: Map<Mark, MarkRule>,
} where layouts.all(layout => flaw_of(layout) is none)

// How a layout would lose or repeat a letter in some syllable that it's for.
pub type LayoutFlaw = repeats(Place) | omits(Place) | draws_absent_final

pub fn flaw_of(layout: Rule<Slot>) -> LayoutFlaw? {
  if times_drawn(layout, :initial) == 0 { return :omits(:initial) }
  if times_drawn(layout, :vowel) == 0 { return :omits(:vowel) }
  if Place.all.first_where(place => times_drawn(layout, place) > 1) is some(place) {
    return :repeats(place)
  }

  draws_final = times_drawn(layout, :final) == 1
  if draws_final and layout.condition.allows(has_final: false) { return :draws_absent_final }
  if not draws_final and layout.condition.allows(has_final: true) { return :omits(:final) }
  none
}

fn times_drawn(layout: Rule<Slot>, place: Place) -> Int {
  layout.steps.count(slot => slot.place == place)
}

// A style needn't define every letter, so this may be empty.
pub fn Style.variants_of(self, name: Str) -> [Rule<Step>] {
  // The compiler's claims call this too, so they can't catch a slip in it.
  claim every defined, rules in @shapes {
    if defined == name { identical(result, rules) }
  }

  claim if not @shapes.has(name) { result.is_empty() }

  if @shapes.get(name) is some(rules) { rules } else { [] }
}

pub fn Step.placed(self, frame: Frame) -> Step {
  claim match self {
    :stroke(trace) => result == :stroke(trace.placed(frame))
    :shape(name, inner) =>
      result is :shape(same, moved) and same == name and moved == inner.placed(frame)
  }

  match self {
    :stroke(trace) => :stroke(trace.placed(frame))
    :shape(name, inner) => :shape(name, inner.placed(frame))
  }
}
