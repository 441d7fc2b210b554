// Reads a style file. README.md describes the language.
part parser_conditions, parser_links, parser_steps

import graph
import scan
import unicode
import ./arrangement { Arrangement, Share, Weight }
import ./geometry { Frame, Point, Segment, Trace }
import ./hangul { Place, as_letter }
import ./paper { Millimeters, Sizes }
import ./passage { Mark }
import ./style { MarkRule, Slot, Step, Style }
import ./variants { Condition, Rule, Source }

type Parser {
  input: scan.Scanner,
  lines: scan.LineIndex,
  brush: Millimeters? = none,
  square: Millimeters? = none,
  last_size_offset: Size = 0,
  groups: Map<Text, List<Char>> = Map(),
  layouts: List<Rule<Slot>> = [],
  shapes: Map<Text, List<Rule<Step>>> = Map(),
  marks: Map<Mark, MarkRule> = Map(),
  links: List<Link> = [],
}

// Fails with a scan.ParseError at the first mistake.
pub fn parse(text: Str) -> Style {
  // Editors differ in their byte-order marks and line breaks, and in how they store Korean names.
  normalized = unicode.nfc(with_lf_breaks(text.trim_prefix("\u{feff}")))
  var parser = Parser {
    input: scan.new(normalized, scan.Comments { line: "#" }),
    lines: scan.LineIndex.new(normalized),
  }

  while parser.input.skip_to_token() is not none {
    parser.definition() catch TooDeep {} {
      fail parser.input.error("boxes are nested more than {style.max_nesting} deep")
    }
  }

  parser.check_links()
  Style {
    sizes: parser.sizes(),
    layouts: parser.layouts,
    shapes: parser.shapes,
    marks: parser.marks,
  }
}

// LF is the only line break that the scanner knows.
fn with_lf_breaks(text: Str) -> Text {
  var plain = ""
  for char in text.replace("\r\n", "\n").chars {
    plain.push_char(if passage.is_line_break(char) { '\n' } else { char })
  }

  plain
}

fn Parser.definition(edit self) {
  start = @next_offset()
  match @word() {
    "brush" => @brush = @size(start, is_repeated: @brush is not none)
    "square" => @square = @size(start, is_repeated: @square is not none)
    "group" => @group()
    "layout" => @layout_rule(start)
    "letter" => @letter_rule(start)
    "part" => @part_rule(start)
    "mark" => @mark_rule(start)
    else => fail @input.error_at(
      start,
      "expected `brush`, `square`, `group`, `layout`, `letter`, `part` or `mark`",
    )
  }
}

fn Parser.size(edit self, start: Size, is_repeated: Bool) -> Millimeters {
  if is_repeated { fail @input.error_at(start, "this size is already set") }
  length = @decimal<Millimeters>()
  @expect_keyword("mm")
  @last_size_offset = start
  length
}

fn Parser.sizes(self) -> Sizes {
  paper.usual_sizes.changed(@brush, @square) catch e {
    fail @input.error_at(@last_size_offset, e.reason)
  }
}

fn Parser.layout_rule(edit self, start: Size) {
  source = @new_source(@new_name("layout"), start, @layouts)
  condition = @condition(allows_as: false)
  var slots = List<Slot>()
  for step in @body() {
    slot = as_slot(step)
      else fail @input.error_at(start, "a layout can only draw `initial`, `vowel` and `final`")

    slots.push(slot)
  }

  layout = Rule { source, condition, steps: slots }
  if style.flaw_of(layout) is some(flaw) {
    fail @input.error_at(start, "layout {source.name} {describe(flaw)}")
  }

  @layouts.push(layout)
}

fn as_slot(step: Step) -> Slot? {
  :shape(name, frame) = step else return none
  Slot { place: try Place.from_name(name), frame }
}

fn describe(flaw: style.LayoutFlaw) -> Text {
  match flaw {
    :repeats(place) => "draws the {place.name} more than once"
    :omits(:final) => "doesn't draw the final, so its condition needs `final none`"
    :omits(place) => "doesn't draw the {place.name}"
    :draws_absent_final => "draws the final, so its condition needs `final any`"
  }
}

fn Parser.letter_rule(edit self, start: Size) {
  name_start = @next_offset()
  name = @word()
  if as_letter(name) is none {
    fail @input.error_at(name_start, "expected one Korean letter, such as ㄱ or ㅏ")
  }

  rule = @variant(name, start)
  if rule.steps.is_empty() {
    fail @input.error_at(start, "{rule.source.name} draws nothing")
  }

  @shapes.get_or_insert(name, []).push(rule)
}

// Unlike a letter, a part may draw nothing, so that a variant can leave out a flourish.
fn Parser.part_rule(edit self, start: Size) {
  name = @new_name("part")
  rule = @variant(name, start)
  @shapes.get_or_insert(name, []).push(rule)
}

fn Parser.mark_rule(edit self, start: Size) {
  name_start = @next_offset()
  name = @word()
  mark = Mark.from_name(name)
    else fail @input.error_at(name_start, "expected `period`, `comma`, `exclamation` or `question`")
  if @peek_word() != "" {
    fail @input.error_at(start, "mark {name} can't have variants or a condition")
  }

  if @marks.get(mark) is some(other) {
    fail @input.error_at(start, "mark {name} is already on line {other.source.line}")
  }

  var traces = List<Trace>()
  for step in @body() {
    :stroke(trace) = step else fail @input.error_at(start, "mark {name} can't use `draw`")
    traces.push(trace)
  }

  if traces.is_empty() { fail @input.error_at(start, "mark {name} draws nothing") }
  @marks[mark] = MarkRule { source: Source { name, line: @lines.line_at(start) }, traces }
}

// Reads what follows a letter's or a part's name.
fn Parser.variant(edit self, shape: Str, start: Size) -> Rule<Step> {
  name: Text = if @peek_word() is "" | "when" { shape } else { "{shape} {@word()}" }
  source = @new_source(name, start, @shapes.get_or_insert(shape, []))
  rule = Rule { source, condition: @condition(allows_as: true), steps: @body() }
  for step in rule.steps {
    if step is :shape(to, _) { @links.push(Link { from: shape, to, offset: start }) }
  }

  rule
}

// Sheets name the rule behind each shape, so a name can't be repeated among `others`: the layouts,
// or the variants of one letter or part. A layout may have a part's name, since it's always shown
// as a layout.
fn Parser.new_source<T>(self, name: Str, start: Size, others: [Rule<T>]) -> Source {
  if others.first_where(other => other.source.name == name) is some(other) {
    message = "{name} is already on line {other.source.line}, so give this one another name"
    fail @input.error_at(start, message)
  }

  Source { name, line: @lines.line_at(start) }
}

fn Parser.new_name(edit self, kind: Str) -> Text {
  start = @next_offset()
  name = @word()
  if name is "" | "when" {
    fail @input.error_at(start, "expected a name for the {kind}")
  }

  if as_letter(name) is not none {
    fail @input.error_at(start, "{name} is a letter, so it can't name a {kind}")
  }

  name
}

fn is_word_char(char: Char) -> Bool {
  unicode.is_letter(char) or char.is_digit() or char is '-' | '_'
}

// Returns where the next token begins, for an error about it.
fn Parser.next_offset(edit self) -> Size {
  _ = @input.skip_to_token()
  @input.offset()
}

// Returns "" if something other than a word comes next.
fn Parser.word(edit self) -> Text {
  _ = @input.skip_to_token()
  @input.eat_chars_while(is_word_char)
}

fn Parser.peek_word(self) -> Text {
  var ahead = copy @input
  _ = ahead.skip_to_token()
  ahead.eat_chars_while(is_word_char)
}

fn Parser.eat_keyword(edit self, keyword: Str) -> Bool {
  if @peek_word() != keyword { return false }
  _ = @word()
  true
}

fn Parser.expect_keyword(edit self, keyword: Str) {
  start = @next_offset()
  if not @eat_keyword(keyword) { fail @input.error_at(start, "expected `{keyword}`") }
}
