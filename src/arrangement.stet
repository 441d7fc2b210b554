// What a rule draws, as the teacher nested it, and how that becomes a flat list of steps.
import ./geometry { Axis, Frame }
import ./style { Step }

// A `gap` is a sequence of nothing.
pub type Arrangement =
  | single(Step)
  | sequence(List<Arrangement>)
  | fitted(Arrangement, Frame)
  | shared(Axis, List<Share>)

pub type Weight = Int where it > 0

// One strip of an `across` or a `down`.
pub data Share { weight: Weight, contents: Arrangement }

// Returns the steps in writing order, each measured within the arrangement's own box. The parser
// has limited how deep it goes, and has checked that each box's weights can be added up.
pub fn Arrangement.flattened(self) -> List<Step> {
  claim result == steps_of(self)

  // Whatever the boxes are, no step is lost, repeated or moved out of its turn.
  claim result.map(step => outline(step)) == outlines_as_written(self)

  claim if self is :fitted(_, frame) {
    every step in result { is_inside(step, frame) }
  }

  match self {
    :single(step) => [step]
    :sequence(items) => items.flat_map(item => item.flattened())
    :fitted(inner, frame) => inner.flattened().map(step => step.placed(frame))
    :shared(axis, shares) => {
      total = shares.sum(share => share.weight)
      var steps = List<Step>(), from = 0
      for at, share in shares {
        invariant from == weight_before(shares, at)
        invariant steps == steps_of_shares(axis, shares, at)
        invariant steps.map(step => outline(step))
          == shares[..at].flat_map(done => outlines_as_written(done.contents))

        frame = geometry.strip(axis, from, from + share.weight, total)
        steps.append(share.contents.flattened().map(step => step.placed(frame)))
        from += share.weight
      }

      steps
    }
  }
}

// This is what nesting means.
spec fn steps_of(arrangement: Arrangement) -> [Step] {
  match arrangement {
    :single(step) => [step]
    :sequence(items) => items.flat_map(item => steps_of(item))
    :fitted(inner, frame) => steps_of(inner).map(step => step.placed(frame))
    :shared(axis, shares) => steps_of_shares(axis, shares, shares.size)
  }
}

// The steps of the first `count` shares, each in a strip that begins where those before it end.
spec fn steps_of_shares(axis: Axis, shares: [Share], count: Int) -> [Step] {
  if not (0 < count <= shares.size) { return [] }
  total = weight_before(shares, shares.size)
  if total > Int.max_value() { return [] }
  frame =
    geometry.strip(axis, weight_before(shares, count - 1), weight_before(shares, count), total)
  steps_of_shares(axis, shares, count - 1)
    + steps_of(shares[count - 1].contents).map(step => step.placed(frame))
}

spec fn weight_before(shares: [Share], at: Int) -> Int {
  require 0 <= at <= shares.size

  shares[..at].sum(share => share.weight)
}

// What no box can change about a step: the name that it draws, or how many segments it has.
spec type Outline = stroke(Int) | shape(Text)

spec fn outline(step: Step) -> Outline {
  match step {
    :stroke(trace) => :stroke(trace.segments.size)
    :shape(name, _) => :shape(name)
  }
}

spec fn outlines_as_written(arrangement: Arrangement) -> [Outline] {
  match arrangement {
    :single(step) => [outline(step)]
    :sequence(items) => items.flat_map(item => outlines_as_written(item))
    :fitted(inner, _) => outlines_as_written(inner)
    :shared(_, shares) => shares.flat_map(share => outlines_as_written(share.contents))
  }
}

spec fn is_inside(step: Step, frame: Frame) -> Bool {
  match step {
    :stroke(trace) => trace.is_inside(frame)
    :shape(_, inner) => frame.holds(inner.top_left) and frame.holds(inner.bottom_right)
  }
}
