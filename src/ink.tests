// These read the ink back from whole pictures and sheets, which is where the proofs stop.
import ./compiler { Block }
import ./drawing
import ./paper { Millimeters }
import ./samples { Blocks, SheetSizes }
import ./sheet
import ./viewer

test "every length that a brush can have is written exactly" {
  for hundredths in 1..=18_000 {
    expect Millimeters.read(paper.plain(Millimeters.units(hundredths)))?.units == hundredths
  }
}

test "a picture has each block's strokes, with the chosen brush" (drawn: Blocks, sizes: Sizes) {
  blocks = drawn.map(sketches => samples.sketched(sketches))
  [page] = viewer.pages(drawing.picture(blocks, sizes)) else panic("one picture")
  expect page.squares.size == blocks.size
  for at, square in page.squares { samples.expect_ink(square, "model", blocks[at], sizes) }
}

fn expect_sheet_ink(blocks: [Block], sizes: Sizes) {
  squares = viewer.pages(sheet.document(blocks, sizes)).flat_map(page => page.squares)
  each_has = squares.size / blocks.size
  expect each_has >= 3 and each_has * blocks.size == squares.size
  for at, block in blocks {
    exercise = squares[at * each_has..(at + 1) * each_has]
    samples.expect_ink(exercise[0], "model", block, sizes)
    for square in exercise[1..1 + each_has / 2] {
      samples.expect_ink(square, "tracing", block, sizes)
    }

    for square in exercise[1 + each_has / 2..] {
      expect square.elements.all(element => element.get("class") == "")
    }
  }
}

test "a sheet has each block's strokes to copy and to trace, with the chosen brush" (
  drawn: Blocks,
  sizes: SheetSizes,
) {
  expect_sheet_ink(drawn.map(sketches => samples.sketched(sketches)), sizes)
}

test "a sheet keeps its brush in the smallest and the largest squares" {
  sizes = each(
    Sizes { brush: 0.01, square: 0.02 },
    Sizes { brush: 0.01, square: 180 },
    Sizes { brush: 179.99, square: 180 },
  )
  expect_sheet_ink([samples.block([samples.line(0, 0, 100, 100)])], sizes)
}
