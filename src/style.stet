// A teacher's style: her letters, parts and layouts, once they've been read from her file.
import ./geometry { Frame, Trace }
import ./hangul { Place }
import ./variants { Rule }

// Boxes and parts are followed by recursion. This is far deeper than a style needs, and fits the
// stack.
pub const max_nesting = 1000

// One thing that a letter or a part does: a stroke of its own, or another shape in a frame.
pub type Step = stroke(Trace) | shape(Text, Frame)

// Where a layout puts one of the syllable's letters.
pub data Slot { place: Place, frame: Frame }

pub data Style {
  layouts: List<Rule<Slot>>,
  shapes: Map<Text, List<Rule<Step>>>,  // the variants of each letter and part, by its name
}

// A style needn't define every letter, so this may be empty.
pub fn Style.variants_of(self, name: Str) -> [Rule<Step>] {
  if @shapes.get(name) is some(rules) { rules } else { [] }
}

pub fn Step.placed(self, frame: Frame) -> Step {
  match self {
    :stroke(trace) => :stroke(trace.placed(frame))
    :shape(name, inner) => :shape(name, inner.placed(frame))
  }
}
