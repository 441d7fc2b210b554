// Puts the compiler's results into words for the teacher.
import ./compiler { Block, Problem, Stroke }
import ./hangul { Syllable }
import ./variants { Source }

const examples_shown = 6

// The syllables that each problem keeps from being drawn.
pub type Problems = Map<Problem, List<Syllable>>

pub fn explanation(block: Block) -> Text {
  var text = "{title(block)}, layout {cite(block.layout)}\n"
  for at, stroke in block.strokes {
    number = "{at + 1}".pad_start(4)
    text.add("{number}  {stroke.place.name.pad_end(7)}  {trail(stroke)}\n")
  }

  text
}

// Names the layout, and then the rules behind each run of strokes that share them.
pub fn legend(block: Block) -> List<Text> {
  var lines: List<Text> = ["{title(block)}, layout {block.layout.name}"], first = 1
  for run in block.strokes.chunks_by(stroke => (stroke.place, copy stroke.sources)) {
    last = first + run.size - 1
    numbers: Text = if last == first { "{first}" } else { "{first}–{last}" }
    lines.push("{numbers}: {run[0].sources.map(source => source.name).join(" > ")}")
    first = last + 1
  }

  lines
}

fn title(block: Block) -> Text { "{block.syllable.composed()} ({block.syllable.spelling()})" }

pub fn trail(stroke: Stroke) -> Text { stroke.sources.map(cite).join(" > ") }

pub fn cite(source: Source) -> Text { "{source.name} (line {source.line})" }

pub fn describe_problems(problems: Problems) -> Text {
  problems
    .map((problem, syllables) => "can't draw {examples(syllables)}: {describe(problem)}")
    .join("\n")
}

fn examples(syllables: [Syllable]) -> Text {
  shown = syllables.first_items(examples_shown).map(syllable => "{syllable.composed()}")
  others = syllables.size - shown.size
  if others == 0 { shown.join(" ") } else { "{shown.join(" ")} and {others.with_commas()} more" }
}

fn describe(problem: Problem) -> Text {
  match problem {
    :no_rule(:layout) => "no layout applies"
    :no_rule(:shape(name)) => "no rule for {name} applies"
    :blank(source) => "{cite(source)} draws nothing"
    :tie(subject, sources) => {
      rules: Text = if subject is :shape(name) { "rules for {name}" } else { "layouts" }
      var text = "these {rules} tie"
      for source in sources { text.add("\n    {cite(source)}") }
      text + "\n  Narrow their conditions, or add a rule for just the cases that they share."
    }
  }
}
