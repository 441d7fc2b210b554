// The command line. Only this module touches files and streams.
import cli
import io
import ./borrowing { Refusal }
import ./compiler { Block }
import ./copybook { Copybook }
import ./drawing
import ./hangul
import ./ink
import ./paper { Millimeters, Sizes }
import ./parser
import ./passage { Sign }
import ./report
import ./ruling { Repeats, Ruling }
import ./sheet
import ./style { Style }
import ./survey

// Turns Korean syllables into brush strokes, in the style that a file defines. Write syllables as
// ㅎㅏㄴ or 한. If none are given, they're read from standard input.
type Command =
  // make A4 practice pages, as HTML
  | sheet(style: cli.File, syllables: List<Text>, Output, Borrow)
  // set a whole text on A4 pages
  | copybook(style: cli.File, text: List<Text>, Output, Borrow, Practice)
  // draw the numbered strokes as SVG
  | draw(style: cli.File, syllables: List<Text>, Output, Borrow)
  // list the rules behind each stroke
  | explain(style: cli.File, syllables: List<Text>, Borrow)
  // try every syllable, and report ties, gaps and unused rules
  | check(style: cli.File)

data Output {
  out: cli.File?,        // write to this file, and not to standard output
  brush: Millimeters?,   // the brush's width, in place of the style's
  square: Millimeters?,  // the side of each square, in place of the style's
}

data Borrow {
  from: cli.File?,  // take what the style can't draw yet from this second style
}

data Practice {
  trace: Repeats = 1,  // repeat each line in pale gray this many times
  blank: Repeats = 1,  // and then as empty squares this many times
  down: Bool,          // write in columns, from the right
  plan: Bool,          // write a text preview in place of the pages
}

Command is cli.Cli
Practice is cli.Cli
Borrow is cli.Cli { from as "--borrow FILE" }

Output is cli.Cli {
  out as "-o --out FILE", brush as "--brush MM", square as "--square MM"
}

// The ways that a run can fail. Each holds the message for the user.
type Failure = mistake(Text) | cannot_start(Text) | write_failed(Text)

// The teacher's own style, and any that she borrows from.
type StyleFiles { own: cli.File, lender: cli.File? }

fn Command.style_files(self) -> StyleFiles {
  match self {
    :sheet(own, _, _, borrow)
      | :copybook(own, _, _, borrow, _)
      | :draw(own, _, _, borrow)
      | :explain(own, _, borrow) => StyleFiles { own, lender: borrow.from }
    :check(own) => StyleFiles { own, lender: none }
  }
}

fn read_style(file: cli.File) -> Style {
  text = io.read_text(file.path()) catch e { fail Failure.cannot_start(e.unquoted()) }
  parser.parse(text) catch e {
    fail Failure.mistake("{file.text()}:{e.line}:{e.column}: {e.message}")
  }
}

type Styles { files: StyleFiles, own: Style, lender: Style? }

fn read_styles(files: StyleFiles) -> Styles {
  own = read_style(files.own)
  lender = files.lender else return Styles { files, own, lender: none }
  Styles { files, own, lender: read_style(lender) }
}

// Returns the text to draw.
fn read_lesson(arguments: [Text]) -> Text {
  if not arguments.is_empty() { return arguments.join(" ") }
  bytes = io.read_stdin() catch e { fail Failure.cannot_start(e.unquoted()) }
  text = bytes.utf8() else fail Failure.cannot_start("standard input isn't UTF-8")
  text.trim_prefix("\u{feff}")
}

fn read_by<T>(lesson: Str, reader: fn(Str) -> List<T> fails hangul.Misspelling) -> List<T> {
  found = reader(lesson) catch e { fail Failure.mistake("in {e.word}, {e.reason}") }
  if found.is_empty() { fail Failure.cannot_start("there are no syllables to draw") }
  found
}

fn syllables_in(lesson: Str) -> List<Sign> {
  read_by(lesson, hangul.read_syllables).map(syllable => Sign.syllable(syllable))
}

// Returns a block for every sign, or fails with the problems of all that can't be drawn.
fn compile_all(styles: Styles, signs: [Sign]) -> List<Block> {
  claim if succeeds {
    result.size == signs.size and every at in 0..signs.size {
      borrowing.block_for(styles.own, styles.lender, signs[at]) returns block
        and block == result[at]
    }
  }

  claim if fails {
    any sign in signs {
      not borrowing.block_for(styles.own, styles.lender, sign) returns _
    }
  }

  own = styles.own
  lender = styles.lender
  var blocks = List<Block>(), refusals = Map<Sign, Refusal>()
  for at, sign in signs {
    invariant if refusals.is_empty() {
      blocks.size == at and every done in 0..at {
        borrowing.block_for(own, lender, signs[done]) returns block and block == blocks[done]
      }
    }

    block = borrowing.block_for(own, lender, sign) catch refusal {
      refusals[sign] = refusal
      continue
    }

    blocks.push(block)
  }

  if refusals.is_empty() { return blocks }
  fail Failure.mistake(
    borrowing.describe(refusals, styles.files.own.text(), styles.files.lender?.text())
  )
}

fn print(text: Str) {
  io.with_stdout(add => add(text)) catch e { fail Failure.write_failed(e.unquoted()) }
}

fn Output.sizes(self, style: Style) -> Sizes {
  style.sizes.changed(@brush, @square) catch e { fail Failure.cannot_start(e.reason) }
}

fn render(styles: Styles, syllables: [Text], output: Output, renderer: fn([Block], Sizes) -> Text) {
  sizes = output.sizes(styles.own)
  lesson = read_lesson(syllables)
  write(renderer(compile_all(styles, syllables_in(lesson)), sizes), output, styles)
}

fn make_copybook(styles: Styles, text: [Text], output: Output, practice: Practice) {
  sizes = output.sizes(styles.own)
  ruling = Ruling { sizes, traced: practice.trace, blank: practice.blank, is_down: practice.down }
  if ruling.sets_per_page() == 0 {
    fail Failure.cannot_start(
      "a set of {ruling.lines_per_set()} lines doesn't fit on a page, so lower --square, --trace or --blank"
    )
  }

  // A plan goes through all of this too, so that it refuses whatever the pages would.
  lesson = read_lesson(text)
  paragraphs = read_by(lesson, passage.read)
  blocks = compile_all(styles, passage.distinct_signs(paragraphs))
  book = Copybook(paragraphs, ruling) catch e {
    word = e.word.map(sign => "{sign.char()}").join("")
    room = ruling.squares_per_line().with_noun("square", "squares")
    fail Failure.cannot_start(
      "in {word}, a syllable with its marks is longer than a line of {room}"
    )
  }

  write(if practice.plan { book.plan() } else { book.document(blocks) }, output, styles)
}

fn write(text: Str, output: Output, styles: Styles) {
  out = output.out?.path() else return print(text)
  protect_styles(out, styles.files)
  io.save_or_print(out, add => add(text)) catch e { fail Failure.write_failed(e.unquoted()) }
}

// Two checks keep --out from overwriting an input. They run at different times because their
// refusals rank differently: standard input's comes before any other fault, and a style's last.

// Runs before anything is read, and even if standard input won't be.
fn protect_input(output: Output, files: StyleFiles) {
  out = output.out?.path() else return
  is_input = is_input_file(out) catch e { fail Failure.write_failed(e.unquoted()) }
  if is_input {
    name = style_at(out, files) else "the syllables"
    fail Failure.cannot_start("--out would overwrite {name}")
  }
}

// Runs just before the output is saved.
fn protect_styles(out: Path, files: StyleFiles) {
  if style_at(out, files) is some(name) {
    fail Failure.cannot_start("--out would overwrite {name}")
  }
}

// Returns what a refusal calls the style that `path` leads to, if there is one.
fn style_at(path: Path, files: StyleFiles) -> Text? {
  {
    if io.is_same_file(path, files.own.path()) { return "the style" }
    if files.lender is some(lender) and io.is_same_file(path, lender.path()) {
      return "the style to borrow from"
    }
  } catch e {
    fail Failure.write_failed(e.unquoted())
  }

  none
}

// Whether `path` leads to an ordinary file that's on standard input, as after `< lesson`.
fn is_input_file(path: Path) -> Bool {
  // There are two ways to find that file. `Stdin.stat_file` works on any system, but not once some
  // of the file has been read, or if it's open for writing. /dev/stdin works then, if it exists.
  input = if Stdin.stat_file() is :ok(stat) {
    stat
  } else {
    io.stat("/dev/stdin") else return false
  }

  input.kind == :file and io.stat(path) is some(found) and found.is_same_file(input)
}

// Returns the exit code.
fn run(command: Command) -> u8 {
  // Every stroke is inked with the brush that was asked for, or else that of her own style.
  claim before ink.strokes(_, _, sizes) {
    command is :sheet(file, _, output, _)
        | :draw(file, _, output, _)
        | :copybook(file, _, output, _, _)
      and any read_style(opened) returned style {
        identical(opened, file)
          and sizes.brush == (output.brush else style.sizes.brush)
          and sizes.square == (output.square else style.sizes.square)
      }
  }

  // Nothing is drawn on a guess, and no file is touched unless every syllable has its block.
  claim before io.save_or_print(_, _) { compile_all returned _ }
  claim before Copybook.plan(_) { compile_all returned _ }

  // Nor is a file saved unless --out has been compared with the run's inputs.
  claim before io.save_or_print(_, _) { protect_input returned _ and protect_styles returned _ }
  claim never uses files except [io.read_text, io.stat, io.is_same_file, io.save_or_print]

  files = command.style_files()
  if command is :sheet(_, _, output, _) | :draw(_, _, output, _) | :copybook(_, _, output, _, _) {
    protect_input(output, files)
  }

  styles = read_styles(files)
  match command {
    :sheet(_, syllables, output, _) => render(styles, syllables, output, sheet.document)
    :copybook(_, text, output, _, practice) => make_copybook(styles, text, output, practice)
    :draw(_, syllables, output, _) => render(styles, syllables, output, drawing.picture)
    :explain(_, syllables, _) => {
      blocks = compile_all(styles, syllables_in(read_lesson(syllables)))
      print(blocks.map(report.explanation).join("\n"))
    }
    :check(_) => {
      found = survey.survey(styles.own)
      print(found.summary())
      if not found.problems.is_empty() { return 1 }
    }
  }

  0
}

fn main() -> u8 {
  command = cli.read<Command>("hoek", reject_repeats: true) catch e { return cli.report(e) }
  run(command) catch failure {
    (exit_code, message): (u8, Text) = match failure {
      :mistake(text) => (1, text)
      :cannot_start(text) => (2, text)
      :write_failed(text) => (3, text)
    }

    io.print_error(message)
    exit_code
  }
}
