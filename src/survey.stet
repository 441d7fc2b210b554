// Tries a style on every syllable, to find its ties, its gaps and the rules that are never used.
// `check` reports those. Borrowing relies on the same search, through `first_tie`, so that it never
// borrows a syllable whose tie is hidden behind a gap.
import ./compiler { Problem, Subject }
import ./hangul { Place, Syllable }
import ./passage { Sign }
import ./report { Problems }
import ./style { Style }
import ./variants { Context, Rule, Source }

// A Source alone doesn't identify a rule, since a layout may have a part's name and line.
pub data RuleId { subject: Subject, source: Source }

pub data Survey {
  syllable_count: Int,
  drawable_count: Int,
  problems: Problems,
  unused: List<RuleId>,  // in the order of the file
}

// The compiler stops at a syllable's first problem. This goes on, so that a letter that hasn't been
// defined yet can't hide a tie in the next one.
type Search { problems: Problems = Map(), reached: Set<RuleId> = Set() }

pub fn survey(style: Style) -> Survey {
  syllables = hangul.all_syllables()
  var search = Search {}
  for syllable in syllables { search.visit_syllable(style, syllable) }

  var undrawable = Set<Sign>()
  for _, blocked in search.problems { undrawable.extend(blocked) }
  Survey {
    syllable_count: syllables.size,
    drawable_count: syllables.size - undrawable.size,
    problems: search.problems,
    unused: all_rules(style).filter(rule => not search.reached.has(rule)),
  }
}

// Returns the first tie that a syllable meets, even behind another problem.
pub fn first_tie(style: Style, syllable: Syllable) -> Problem? {
  var search = Search {}
  search.visit_syllable(style, syllable)
  search.problems.keys().first_where(problem => problem is :tie(_, _))
}

fn Search.visit_syllable(edit self, style: Style, syllable: Syllable) {
  _ = @candidates(style.layouts, :layout, compiler.layout_context(syllable))
  for place in Place.all {
    if syllable.letter(place) is some(letter) {
      var visited = Map<Text, Bool>()
      _ = @visit(style, "{letter}", Context { syllable, place }, edit visited)
    }
  }
}

// Records the problems of a shape and of all that it draws. Returns whether it's a part that draws
// nothing, and has no problem. `visited` has that answer for the shapes that are done.
fn Search.visit(
  edit self,
  style: Style,
  name: Str,
  context: Context,
  edit visited: Map<Text, Bool>,
) -> Bool {
  if visited.get(name) is some(is_blank) { return is_blank }
  rules = style.variants_of(name)
  found = @candidates(rules, :shape(name), context)
  var is_blank = found.size == 1
  for at in found {
    for step in rules[at].steps {
      is_blank_step = step is :shape(inner, _) and @visit(style, inner, context, edit visited)
      is_blank = is_blank and is_blank_step
    }
  }

  if is_blank and compiler.names_letter(name) {
    @record(:blank(rules[found[0]].source), context.syllable)
    is_blank = false
  }

  visited[name] = is_blank
  is_blank
}

// Returns the positions of the rules that win or tie, and records what it finds.
fn Search.candidates<T>(
  edit self,
  rules: [Rule<T>],
  subject: Subject,
  context: Context,
) -> List<Size> {
  found: List<Size> = match variants.choose(rules, context) {
    :winner(at) => [at]
    :tie(tied) => {
      @record(:tie(subject, tied.map(at => rules[at].source)), context.syllable)
      tied
    }
    :no_match => {
      @record(:no_rule(subject), context.syllable)
      []
    }
  }

  for at in found { @reached.add(RuleId { subject, source: rules[at].source }) }
  found
}

// A syllable such as 각 can meet one problem in two places, and is listed once.
fn Search.record(edit self, problem: Problem, syllable: Syllable) {
  edit blocked = @problems.get_or_insert(problem, [])
  if blocked.last() != :syllable(syllable) { blocked.push(:syllable(syllable)) }
}

fn all_rules(style: Style) -> List<RuleId> {
  var all = style.layouts.map(layout => RuleId { subject: :layout, source: layout.source })
  for name, rules in style.shapes {
    all.append(rules.map(rule => RuleId { subject: :shape(name), source: rule.source }))
  }

  all.sorted_by(rule => rule.source.line)
}

pub fn Survey.summary(self) -> Text {
  var text = ""
  if not @problems.is_empty() { text.add("{report.describe_problems(@problems)}\n") }
  for rule in @unused {
    kind = if rule.subject is :layout { "layout " } else { "" }
    text.add("note: {kind}{report.cite(rule.source)} is never used\n")
  }

  text
    + "{@drawable_count.with_commas()} of {@syllable_count.with_commas()} syllables can be drawn.\n"
}
