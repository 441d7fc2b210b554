// Expands a syllable or a mark into its strokes, by a style's rules.
import ./geometry { Frame, Trace }
import ./hangul { Place, Syllable }
import ./passage { Mark, Sign }
import ./style { Slot, Step, Style, max_nesting }
import ./variants { Context, Rule, Source }

pub data Stroke {
  trace: Trace,
  place: Place?,          // none in a mark
  sources: List<Source>,  // the letter's rule, and then those of the parts that led to this stroke
}

// The strokes are in writing order, and are measured within the block. A mark has no layout.
pub data Block {
  sign: Sign,
  layout: Source?,
  strokes: List<Stroke>,
  is_borrowed: Bool = false,  // whether its rules are from a second style, and not the teacher's
}

// What a rule is needed for.
pub type Subject = layout | shape(Text) | mark(Mark)

pub type Problem =
  | no_rule(Subject)
  | tie(Subject, List<Source>)
  | blank(Source)  // a letter's rule, whose parts all draw nothing here

// A layout has no place of its own, and its condition can't test one, so any place that every
// syllable has would do.
pub fn layout_context(syllable: Syllable) -> Context {
  claim result.syllable == syllable and result.place != :final

  Context { syllable, place: :initial }
}

pub fn compile_sign(style: Style, sign: Sign) -> Block {
  claim if succeeds { result.sign == sign and not result.is_borrowed }

  // The claims on a whole run call this too, so they can't catch a slip in it.
  claim if sign is :syllable(syllable) {
    if compile(style, syllable) returns block { succeeds and result == block } else { fails }
  }

  claim if sign is :mark(mark) {
    if compile_mark(style, mark) returns block { succeeds and result == block } else { fails }
  }

  match sign {
    :syllable(syllable) => compile(style, syllable)
    :mark(mark) => compile_mark(style, mark)
  }
}

fn compile_mark(style: Style, mark: Mark) -> Block {
  claim succeeds == style.marks.has(mark)
  claim if fails Problem(problem) { problem == :no_rule(:mark(mark)) }

  // Its strokes are just the ones that were defined, since its box is the whole block.
  claim if succeeds {
    style.marks.get(mark) is some(defined)
      and result.strokes.map(stroke => stroke.trace) == defined.traces
      and every stroke in result.strokes { stroke.sources == [defined.source] }
  }

  rule = style.marks.get(mark) else fail Problem.no_rule(:mark(mark))
  strokes = rule.traces.map(trace => Stroke { trace, place: none, sources: [rule.source] })
  Block { sign: :mark(mark), layout: none, strokes }
}

pub fn compile(style: Style, syllable: Syllable) -> Block {
  claim if succeeds {
    result.sign == :syllable(syllable) and any at in 0..style.layouts.size {
      variants.is_most_specific(style.layouts, at, layout_context(syllable))
        and result.layout == style.layouts[at].source
        and result.strokes
          == style.layouts[at].steps.flat_map(slot => slot_strokes(style, syllable, slot))
    }
  }

  // It fails just when the layout, or a shape at any depth, has no single most specific rule, or
  // when a letter would have no strokes.
  claim succeeds
    == (variants.choose(style.layouts, layout_context(syllable)) is :winner(at)
      and every slot in style.layouts[at].steps { is_slot_settled(style, syllable, slot) })

  // The problem that it reports is one that this syllable really has.
  claim if fails Problem(problem) {
    is_problem_with(problem, style.layouts, :layout, layout_context(syllable))
      or (variants.choose(style.layouts, layout_context(syllable)) is :winner(at)
        and any slot in style.layouts[at].steps {
          slot_has_problem(problem, style, syllable, slot)
        })
  }

  // No stroke strays from the box that the layout gave its letter.
  claim if succeeds {
    variants.choose(style.layouts, layout_context(syllable)) is :winner(at)
      and every stroke in result.strokes {
        any slot in style.layouts[at].steps {
          slot.place == stroke.place and stroke.trace.is_inside(slot.frame)
        }
      }
  }

  // None of the syllable's letters is missing from the block.
  claim if succeeds {
    every place: Place {
      if syllable.letter(place) is not none {
        any stroke in result.strokes { stroke.place == place }
      }
    }
  }

  layout = style.layouts[winner(style.layouts, :layout, layout_context(syllable))]
  var strokes = List<Stroke>()
  for at, slot in layout.steps {
    invariant strokes == layout.steps[..at].flat_map(done => slot_strokes(style, syllable, done))

    invariant every done in layout.steps[..at] { is_slot_settled(style, syllable, done) }
    invariant every done in layout.steps[..at] {
      any stroke in strokes { stroke.place == done.place }
    }

    invariant every stroke in strokes {
      any done in layout.steps {
        done.place == stroke.place and stroke.trace.is_inside(done.frame)
      }
    }

    letter = syllable.letter(slot.place) else panic("a layout draws only letters that are there")
    inner = expand(
      style,
      "{letter}",
      is_letter: true,
      Context { syllable, place: slot.place },
      max_nesting,
    )
    spec first = strokes.size
    strokes.append(inner.map(stroke => stroke.placed(slot.frame)))
    prove strokes[first].place == slot.place
  }

  prove every place: Place {
    if syllable.letter(place) is not none { layout.steps.count(slot => slot.place == place) == 1 }
  }

  Block { sign: :syllable(syllable), layout: layout.source, strokes }
}

// Whichever layout wins, it has one slot for each letter of the syllable, and no others.
pub proof fn each_letter_is_drawn_once(style: Style, syllable: Syllable, at: Size, place: Place) {
  require variants.is_most_specific(style.layouts, at, layout_context(syllable))
  claim style.layouts[at].steps.count(slot => slot.place == place)
    == if syllable.letter(place) is none { 0 } else { 1 }
}

fn winner<T>(rules: [Rule<T>], subject: Subject, context: Context) -> Size {
  claim succeeds == (variants.choose(rules, context) is :winner(_))
  claim if succeeds {
    variants.choose(rules, context) == :winner(result) and result < rules.size
  }

  claim if fails Problem(problem) { is_problem_with(problem, rules, subject, context) }

  match variants.choose(rules, context) {
    :winner(at) => at
    :tie(tied) => fail Problem.tie(subject, tied.map(at => rules[at].source))
    :no_match => fail Problem.no_rule(subject)
  }
}

// Returns a shape's strokes, measured within its own box. The parser has limited how deep parts go.
fn expand(
  style: Style,
  name: Str,
  is_letter: Bool,
  context: Context,
  levels: Size,
) -> List<Stroke> {
  require levels > 0
  claim if succeeds { result == shape_strokes(style, name, context, levels) }
  claim if succeeds {
    every stroke in result { stroke.place == context.place }
  }

  claim if succeeds and is_letter { not result.is_empty() }
  claim succeeds == is_settled(style, name, is_letter, context, levels)
  claim if fails Problem(problem) {
    has_problem(problem, style, name, is_letter, context, levels)
  }

  rules = style.variants_of(name)
  rule = rules[winner(rules, :shape(name), context)]
  var strokes = List<Stroke>()
  for at, step in rule.steps {
    invariant strokes
      == rule.steps[..at].flat_map(done => step_strokes(style, done, context, levels - 1))

    invariant every stroke in strokes { stroke.place == context.place }
    invariant every done in rule.steps[..at] {
      if done is :shape(inner, _) {
        is_settled(style, inner, names_letter(inner), context, levels - 1)
      }
    }

    match step {
      :stroke(trace) => strokes.push(Stroke { trace, place: context.place, sources: [] })
      :shape(inner, frame) => {
        drawn = expand(style, inner, names_letter(inner), context, levels - 1)
        strokes.append(drawn.map(stroke => stroke.placed(frame)))
      }
    }
  }

  // A part may draw nothing, but without one of its letters the block would be another syllable.
  if is_letter and strokes.is_empty() { fail Problem.blank(rule.source) }
  strokes.map(stroke => stroke.credited_to(rule.source))
}

pub fn names_letter(name: Str) -> Bool { hangul.as_letter(name) is not none }

fn Stroke.placed(self, frame: Frame) -> Stroke {
  claim result.trace == @trace.placed(frame) and result.trace.is_inside(frame)
  claim result.place == @place and result.sources == @sources

  Stroke { ..self, trace: @trace.placed(frame) }
}

fn Stroke.credited_to(self, source: Source) -> Stroke {
  claim result.sources == [source] + @sources
  claim result.trace == @trace and result.place == @place

  Stroke { ..self, sources: [source] + @sources }
}

// These three say what a style means: the steps of each winning rule, once each and in order.
spec fn slot_strokes(style: Style, syllable: Syllable, slot: Slot) -> [Stroke] {
  letter = syllable.letter(slot.place) else return []
  shape_strokes(style, "{letter}", Context { syllable, place: slot.place }, max_nesting)
    .map(stroke => stroke.placed(slot.frame))
}

spec fn shape_strokes(style: Style, name: Str, context: Context, levels: Int) -> [Stroke] {
  decreases 2 * max(levels, 0)

  if levels <= 0 { return [] }
  rules = style.variants_of(name)
  :winner(at) = variants.choose(rules, context) else return []
  rules[at].steps
    .flat_map(step => step_strokes(style, step, context, levels - 1))
    .map(stroke => stroke.credited_to(rules[at].source))
}

spec fn step_strokes(style: Style, step: Step, context: Context, levels: Int) -> [Stroke] {
  decreases 2 * max(levels, 0) + 1

  match step {
    :stroke(trace) => [Stroke { trace, place: context.place, sources: [] }]
    :shape(name, frame) =>
      shape_strokes(style, name, context, levels).map(stroke => stroke.placed(frame))
  }
}

spec fn is_slot_settled(style: Style, syllable: Syllable, slot: Slot) -> Bool {
  syllable.letter(slot.place) is some(letter)
    and is_settled(style, "{letter}", true, Context { syllable, place: slot.place }, max_nesting)
}

// Whether a shape, and all that it draws, has a winning rule, and each letter has a stroke.
spec fn is_settled(
  style: Style,
  name: Str,
  is_letter: Bool,
  context: Context,
  levels: Int,
) -> Bool {
  decreases levels

  rules = style.variants_of(name)
  if is_letter and shape_strokes(style, name, context, levels).is_empty() { return false }
  levels > 0 and variants.choose(rules, context) is :winner(at) and every step in rules[at].steps {
    if step is :shape(inner, _) {
      is_settled(style, inner, names_letter(inner), context, levels - 1)
    }
  }
}

// Whether `problem` names this subject, and says truly why none of its rules wins.
spec fn is_problem_with<T>(
  problem: Problem,
  rules: [Rule<T>],
  subject: Subject,
  context: Context,
) -> Bool {
  match problem {
    :no_rule(named) => named == subject and variants.choose(rules, context) is :no_match
    :tie(named, sources) => named == subject
      and variants.choose(rules, context) is :tie(tied)
      and sources.size == tied.size
      and every at in 0..tied.size {
        tied[at] < rules.size and sources[at] == rules[tied[at]].source
      }
    :blank(_) => false
  }
}

spec fn slot_has_problem(problem: Problem, style: Style, syllable: Syllable, slot: Slot) -> Bool {
  syllable.letter(slot.place) is some(letter)
    and has_problem(
      problem,
      style,
      "{letter}",
      true,
      Context { syllable, place: slot.place },
      max_nesting,
    )
}

// Whether `problem` is true of this shape, or of one that its winning rule leads to.
spec fn has_problem(
  problem: Problem,
  style: Style,
  name: Str,
  is_letter: Bool,
  context: Context,
  levels: Int,
) -> Bool {
  decreases levels

  if levels <= 0 { return false }
  rules = style.variants_of(name)
  :winner(at) = variants.choose(rules, context)
    else return is_problem_with(problem, rules, :shape(name), context)
  is_blank = is_letter and shape_strokes(style, name, context, levels).is_empty()
  (is_blank and problem is :blank(source) and source == rules[at].source)
    or any step in rules[at].steps {
      step is :shape(inner, _)
        and has_problem(problem, style, inner, names_letter(inner), context, levels - 1)
    }
}
