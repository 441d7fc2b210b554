// These test numbers and arrowheads together. The rules for each are tested beside its own module.
import ./compiler
import ./hangul
import ./models { Model, printed }
import ./passage
import ./samples { is_at, large }

test "a number marks a stroke's start, and an arrow points to its end" {
  found = annotate([samples.line(100, 0, 0, 0), samples.line(50, 50, 50, 100)], large)
  expect is_at(found[0].number_at, 92.0, 10.0) and is_at(found[1].number_at, 51.0, 51.0)
  expect found[0].arrow is some(left)
    and is_at(left.spot, 10.0, 10.0)
    and is_at(left.heading, -1.0, 0.0)
  expect found[1].arrow is some(down)
    and is_at(down.spot, 51.0, 92.0)
    and is_at(down.heading, 0.0, 1.0)
}

// These have every initial and each of the layouts.
fn studio_models() -> List<Model> {
  studio = samples.studio()
  hangul.read_syllables("가깩냐댁떤레멶볘뽈솬쐐읽죠쭘춰퀭튀픔흰")
    .map(syllable => printed(compiler.compile(studio, syllable), studio.sizes))
}

test "the studio style's numbers and arrowheads follow its strokes" {
  for shown in studio_models() {
    shown.expect_numbers()
    shown.expect_arrows(alignment: 0.98)
  }
}

test "the studio style's marks are numbered, and no arrowhead covers a dot" {
  studio = samples.studio()
  (mark, arrowheads): (passage.Mark, Int) =
    each((:period, 0), (:comma, 1), (:exclamation, 1), (:question, 1))
  shown = printed(compiler.compile_sign(studio, :mark(mark)), studio.sizes)
  shown.expect_numbers()
  shown.expect_arrows(alignment: 0.98)
  expect shown.arrows().size == arrowheads
}
