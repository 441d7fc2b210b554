import ./hangul
import ./paper { Millimeters }
import ./parser
import ./samples { Blocks }
import ./viewer

const sample = """
  layout beside when final none \{ across \{ 3: draw initial  1: draw vowel } }
  letter ㄱ \{ stroke 0,0 to 100,0 via 100,100 to 0,100 }
  letter ㅣ \{ stroke 100,100 via 0,100 0,0 to 100,0 }
  """

fn drawn(text: Str, syllables: Str, sizes: Sizes) -> Text {
  style = parser.parse(text)
  picture(hangul.read_syllables(syllables).map(each => compiler.compile(style, each)), sizes)
}

// Returns the contents of the first group of a class, from its other attributes on.
fn group(svg: Str, class: Str) -> Text {
  (_, some(rest)) = svg.cut_text("class=\"{class}\"") else panic("no group of that class")
  rest.cut_text("</g>").0
}

fn attributes(svg: Str, name: Str) -> List<Text> {
  svg.split_text(" {name}=\"").list()[1..].map(rest => Text(rest.cut('"').0))
}

// The block runs from 10 to 92 mm: half the brush and 9% of the other 100 mm are left on each side.
test "each stroke is one path, in order, from its start to its end" {
  ink = group(drawn(sample, "기", Sizes { brush: 2, square: 102 }), "model")
  expect attributes(ink, "d") == ["M10,10 L71.5,10 Q71.5,92 10,92", "M92,92 C71.5,92 71.5,10 92,10"]
  expect ink.contains("<title>2: ㅣ (line 3)</title>")
}

test "at any size the brush is the chosen one, and its ink stays in the square" (sizes: Sizes) {
  svg = drawn(sample, "기", sizes)
  ink = group(svg, "model")
  expect attributes(ink, "stroke-width").map(Millimeters.read) == [sizes.brush]
  expect attributes(svg, "transform").all(transform => transform.starts_with("translate("))
  expect attributes(svg, "viewBox")[0]
    == "0 0 {attributes(svg, "width")[0]} {attributes(svg, "height")[0]}".replace("mm", "")

  // Coordinates are written to the nearest 0.01 mm.
  reach = F64(sizes.brush) / 2.0 - 0.0051
  for path in attributes(ink, "d") {
    for digits in path.split_in(ascii_set("MLQC, ")) {
      if digits.is_empty() { continue }
      expect digits.to_float() is some(at) and reach <= at <= F64(sizes.square) - reach
    }
  }
}

test "the rules are named beside the block" {
  text = sample + `letter ㄲ { draw ㄱ  draw ㄱ }`
  svg = drawn(text, "끼", paper.usual_sizes)
  for line in ["끼 (ㄲㅣ), layout beside", "1–2: ㄲ &gt; ㄱ", "3: ㅣ"] {
    expect svg.contains(">{line}</text>")
  }
}

test "each stroke has its number, where it starts" {
  shown = group(drawn(sample, "기", Sizes { brush: 2, square: 102 }), "numbers")
  expect shown.split_text("</text>").filter_map(part => part.cut_last('>').1) == ["1", "2"]
  expect attributes(shown, "cx") == ["10", "92"] and attributes(shown, "cy") == ["10", "92"]
}

test "blocks go down the picture, each with its rules beside it, and nothing overlaps" (
  sketches: Blocks,
  sizes: Sizes,
) {
  blocks = sketches.map(samples.block)
  [page] = viewer.pages(picture(blocks, sizes)) else panic("one picture")
  expect page.squares.size == blocks.size
  expect not page.has_overlap() and page.margin() >= 3.9
  for at, square in page.squares {
    bottom = page.squares.get(at + 1)?.corner.y else page.height
    beside = page.labels.filter(line => square.corner.y < line.position().y < bottom)
    expect beside.map(line => copy line.text) == report.legend(blocks[at])
    expect beside.is_sorted_by(line => line.position().y)
    expect beside.all(line => line.position().x > square.corner.x + square.side)
  }
}
