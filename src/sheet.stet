// Lays out a practice sheet, which has an exercise for each block: its squares, and then its rules.
import markup
import ./compiler { Block }
import ./drawing
import ./paging { Band, Pages }
import ./paper { Sizes }

// A model, a square to trace and an empty one.
const fewest_squares = 3

pub fn document(blocks: [Block], sizes: Sizes) -> Text {
  var pages = Pages()
  for block in blocks {
    pages.add_group(square_rows(block, sizes) + paging.caption(block))
  }

  pages.into_document()
}

// The model comes first. Half of the other squares are for tracing, and the rest are empty.
fn square_rows(block: Block, sizes: Sizes) -> List<Band> {
  per_row = paper.usable_width.units / sizes.square.units
  count = fewest_squares.round_up(per_row)
  var squares: List<Html> = [drawing.model(block, sizes)]
  squares.grow_by(count / 2, drawing.tracing(block, sizes))
  squares.grow_to(count, drawing.empty_square(sizes))

  side = F64(sizes.square)
  squares.chunks(per_row).map(row => {
    placed = List.filled_by(row.size, at => drawing.moved(F64(at) * side, 0.0, row[at]))
    Band { height: side, contents: "{placed}" }
  })
}
