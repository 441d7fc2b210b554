// Gives each stroke of a model its number, and any pointer and arrowhead.
import ./arrowheads
import ./geometry { Trace }
import ./numbering
import ./paper { Sizes, Spot }
import ./pointing { Pointer }
import ./track { Station, Track }

pub data Annotation {
  number_at: Spot,
  pointer: Pointer?,  // none unless the number had to go beside the stroke
  arrow: Station?,    // none if the stroke is a dot, or numbers cover all of it
}

// Returns one annotation for each stroke, in the same order.
pub fn annotate(traces: [Trace], sizes: Sizes) -> List<Annotation> {
  claim result.size == traces.size

  // A pointer leads to where its own stroke starts.
  claim every at in 0..traces.size {
    if result[at].pointer is some(pointer) {
      identical(pointer.way.to, sizes.spot(traces[at].start))
    }
  }

  // The numbers come first, since each pointer and arrowhead depends on where all of them are.
  tracks = traces.map(trace => Track(trace, sizes))
  numbers = numbering.place_all(tracks, sizes)
  dots = pointing.dots_to_spare(tracks, numbers.filter_map(number => number.way_to_start), sizes)
  List.filled_by(tracks.size, at => Annotation {
    number_at: numbers[at].center,
    pointer: numbers[at].way_to_start.map(way => Pointer(way, dots, sizes)),
    arrow: arrowheads.place(tracks, at, numbers, sizes),
  })
}
