import ./compiler
import ./geometry { Trace }
import ./hangul
import ./models { printed }
import ./samples { Sketches, percent }

test "with a thick brush, the number of a ring under a bar is still on its start" {
  block = compiler.compile(samples.studio(), hangul.read_syllables("좋")[0])
  shown = printed(block, Sizes { brush: 4, square: 60 })
  disc = shown.square.elements_of("numbers", "circle")[6]
  expect (disc.position() - shown.routes[6][0].from).length() < disc.length("r")
  shown.expect_arrows_off_numbers()
}

test "a model shows where each ring starts, and its numbers keep apart" (
  sketches: Sketches,
  choice: u8,
  sizes: Sizes,
) {
  side = each(50_000, 200_000, geometry.whole)
  shown = printed(
    samples.shrunk(samples.with_rings(samples.traces_of(sketches), each(choice, 255)), side),
    sizes,
  )
  shown.expect_numbers()
  shown.expect_ring_starts()
  expect not shown.has_overlapping_numbers()
  shown.expect_arrows_off_numbers()
}

test "a ring's start shows when other strokes share it, even if they have no room" {
  ring = Trace {
    start: percent(50, 50),
    segments: [:cubic(percent(0, 100), percent(100, 100), percent(50, 50))],
  }

  strokes = [ring, samples.line(50, 50, 50, 0), samples.line(50, 50, 50, 50)]
  (count, must_overlap) = each((2, false), (4, false), (12, false), (100, true))
  first = each(0..3)
  block = samples.block(List.filled_by(count, at => strokes[(first + at) % 3]))
  shown = printed(block, paper.usual_sizes)
  shown.expect_numbers()
  shown.expect_ring_starts()
  expect shown.has_overlapping_numbers() == must_overlap
  shown.expect_arrows_off_numbers()
}

test "the studio style's rings show their starts at any sizes" (sizes: Sizes) {
  studio = samples.studio()
  for syllable in hangul.read_syllables("좋흥") {
    shown = printed(compiler.compile(studio, syllable), sizes)
    shown.expect_ring_starts()
    shown.expect_arrows_off_numbers()
  }
}
