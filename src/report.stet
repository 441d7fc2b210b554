// Puts the compiler's results into words for the teacher.
import ./compiler { Block, Problem, Stroke }
import ./passage { Sign }
import ./variants { Source }

const examples_shown = 6

// The syllables or marks that each problem keeps from being drawn.
pub type Problems = Map<Problem, List<Sign>>

pub fn explanation(block: Block) -> Text {
  var text = "{heading(block, cite)}\n"
  for at, stroke in block.strokes {
    number = "{at + 1}".pad_start(4)
    place = stroke.place else panic("only syllables are explained")
    text.add("{number}  {place.name.pad_end(7)}  {trail(stroke)}\n")
  }

  text
}

// Names any layout, and then the rules behind each run of strokes that share them.
pub fn legend(block: Block) -> List<Text> {
  var lines: List<Text> = [heading(block, layout => copy layout.name)], first = 1
  for run in block.strokes.chunks_by(stroke => (stroke.place, copy stroke.sources)) {
    last = first + run.size - 1
    numbers: Text = if last == first { "{first}" } else { "{first}–{last}" }
    lines.push("{numbers}: {run[0].sources.map(source => source.name).join(" > ")}")
    first = last + 1
  }

  lines
}

fn heading(block: Block, name_of: fn(Source) -> Text) -> Text {
  claim if block.is_borrowed { result.ends_with(", borrowed") }

  var text: Text = match block.sign {
    :syllable(syllable) => "{syllable.composed()} ({syllable.spelling()})"
    :mark(mark) => "{mark.char} (mark)"
  }

  if block.layout is some(layout) { text.add(", layout {name_of(layout)}") }
  if block.is_borrowed { text.add(", borrowed") }
  text
}

pub fn trail(stroke: Stroke) -> Text { stroke.sources.map(cite).join(" > ") }

pub fn cite(source: Source) -> Text { "{source.name} (line {source.line})" }

// `file` says which style has these problems, where there's more than one.
pub fn describe_problems(problems: Problems, file: Str? = none) -> Text {
  prefix: Text = if file is some(name) { "{name}: " } else { "" }
  problems
    .map((problem, signs) => "{prefix}can't draw {examples(signs)}: {describe(problem)}")
    .join("\n")
}

fn examples(signs: [Sign]) -> Text {
  shown = signs.first_items(examples_shown).map(sign => "{sign.char()}")
  others = signs.size - shown.size
  if others == 0 { shown.join(" ") } else { "{shown.join(" ")} and {others.with_commas()} more" }
}

fn describe(problem: Problem) -> Text {
  match problem {
    :no_rule(:layout) => "no layout applies"
    :no_rule(:shape(name)) => "no rule for {name} applies"
    :no_rule(:mark(mark)) => "the style has no `mark {mark.name}`"
    :blank(source) => "{cite(source)} draws nothing"
    :tie(subject, sources) => {
      rules: Text = if subject is :shape(name) { "rules for {name}" } else { "layouts" }
      var text = "these {rules} tie"
      for source in sources { text.add("\n    {cite(source)}") }
      text + "\n  Narrow their conditions, or add a rule for just the cases that they share."
    }
  }
}
