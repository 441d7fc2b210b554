import ./hangul
import ./paper { Millimeters }
import ./parser
import ./samples { Blocks }
import ./viewer { Square }

const sample = """
  layout beside when final none \{ across \{ 3: draw initial  1: draw vowel } }
  letter ㄱ \{ stroke 0,0 to 100,0 via 100,100 to 0,100 }
  letter ㅣ \{ stroke 100,100 via 0,100 0,0 to 100,0 }
  """

fn drawn(text: Str, syllables: Str, sizes: Sizes) -> Text {
  style = parser.parse(text)
  picture(hangul.read_syllables(syllables).map(each => compiler.compile(style, each)), sizes)
}

// The viewer refuses any transform or viewBox that would scale what's in it.
fn sample_square(sizes: Sizes) -> Square { viewer.pages(drawn(sample, "기", sizes))[0].squares[0] }

// The block runs from 10 to 92 mm: half the brush and 9% of the other 100 mm are left on each side.
test "each stroke is one path, in order, from its start to its end" {
  paths = sample_square(Sizes { brush: 2, square: 102 }).elements_of("model", "path")
  expect paths.map(path => Text(path.get("d")))
    == ["M10,10 L71.5,10 Q71.5,92 10,92", "M92,92 C71.5,92 71.5,10 92,10"]
  expect paths[1].text == "2: ㅣ (line 3)"
}

test "at any size the brush is the chosen one, and its ink stays in the square" (sizes: Sizes) {
  square = sample_square(sizes)
  paths = square.elements_of("model", "path")
  expect paths.map(path => Millimeters.read(path.get("stroke-width"))) == [sizes.brush, sizes.brush]

  reach = F64(sizes.brush) / 2.0 - samples.rounding
  for command in paths.flat_map(path => path.commands()) {
    for point in command.points {
      inside = point - square.corner
      expect reach <= min(inside.x, inside.y)
        and max(inside.x, inside.y) <= F64(sizes.square) - reach
    }
  }
}

test "the rules are named beside the block" {
  text = sample + `letter ㄲ { draw ㄱ  draw ㄱ }`
  svg = drawn(text, "끼", paper.usual_sizes)
  for line in ["끼 (ㄲㅣ), layout beside", "1–2: ㄲ &gt; ㄱ", "3: ㅣ"] {
    expect svg.contains(">{line}</text>")
  }
}

test "a rule's name in capitals isn't cut off by the picture's edge" {
  var block = samples.block([samples.line(0, 0, 50, 50)])
  block.strokes[0].sources[0].name = "DOWNWARD-SWEEP > ROUND-HOOK"
  [page] = viewer.pages(picture([block], paper.usual_sizes)) else panic("one picture")

  // This is the line's length in DejaVu Sans, a common default font.
  expect page.labels[1].position().x + 56.3 < page.width
}

test "any rule's name is inside the picture" (name: samples.Name) {
  expect viewer.pages(picture([samples.block_named(name)], paper.usual_sizes))[0].margin() >= 3.9
}

test "blocks go down the picture, each with its rules beside it, and nothing overlaps" (
  sketches: Blocks,
  sizes: Sizes,
) {
  blocks = sketches.map(strokes => samples.sketched(strokes))
  [page] = viewer.pages(picture(blocks, sizes)) else panic("one picture")
  expect page.squares.size == blocks.size
  expect not page.has_overlap() and page.margin() >= 3.9
  for at, square in page.squares {
    bottom = page.squares.get(at + 1)?.corner.y else page.height
    beside = page.labels.filter(line => square.corner.y < line.position().y < bottom)
    expect beside.map(line => copy line.text) == report.legend(blocks[at])
    expect beside.is_sorted_by(line => line.position().y)
    expect beside.all(line => line.position().x > square.corner.x + square.side)
  }
}

test "numbers, pointers and rule names can be seen on white paper" {
  dots = samples.block(List.filled(12, samples.line(50, 50, 50, 50)))
  [page] = viewer.pages(picture([dots], paper.usual_sizes)) else panic("one picture")
  expect page.background == "white" and page.labels.size == 13
  expect page.labels.all(line => line.get("fill") == "#555" and line.length("font-size") >= 2.5)

  // Each number fills most of its disc.
  square = page.squares[0]
  discs = square.elements_of("numbers", "circle")
  expect discs.all(disc => disc.get("fill") == "#d22" and disc.length("r") >= 1.25)
  for at, digits in square.elements_of("numbers", "text") {
    expect 1.2 < digits.length("font-size") / discs[at].length("r") < 1.7
  }

  pointers = square.elements_of("numbers", "path")
  expect pointers.size == 12
  expect pointers.all(line => line.get("stroke") == "#d22" and line.length("stroke-width") >= 0.2)
}
