// Writes a block's strokes as SVG. This is the only place that gives them a width.
import markup
import ./compiler { Stroke }
import ./geometry { Point, Segment, Trace }
import ./paper { Sizes }
import ./report

pub table Shade | color: Str {
  model         | "#222"
  tracing       | "#ddd"
}

pub fn strokes(all: [Stroke], shade: Shade, sizes: Sizes) -> Html {
  // The paths are in one group, whose width is the brush's, whatever else is resized.
  claim result.text().bytes
    == "<g".bytes
      + attribute("class", shade.name)
      + " fill=\"none\""
      + attribute("stroke", shade.color)
      + attribute("stroke-width", paper.plain(sizes.brush))
      + ">\n"
      + paths(all, shade, sizes).text()
      + "</g>\n"

  width = paper.plain(sizes.brush)
  elements = paths(all, shade, sizes)
  "<g class=\"{shade.name}\" fill=\"none\" stroke=\"{shade.color}\" stroke-width=\"{width}\">\n{elements}</g>\n"
}

spec fn attribute(name: [u8], value: [u8]) -> [u8] {
  " ".bytes + name + "=\"" + value.html_escaped() + "\""
}

fn paths(all: [Stroke], shade: Shade, sizes: Sizes) -> Html {
  // Each stroke has one path, in writing order.
  claim result.text().bytes
    == range_list(0, all.size).flat_map(at => path(all[at], at + 1, shade, sizes).text().bytes)

  elements = List.filled_by(all.size, at => path(all[at], at + 1, shade, sizes))
  "{elements}"
}

fn path(stroke: Stroke, number: Int, shade: Shade, sizes: Sizes) -> Html {
  // Its route is its only attribute, so it has no width or scale of its own.
  spec opening = "<path".bytes + attribute("d", route(stroke.trace, sizes))
  claim if shade == :tracing { result.text().bytes == opening + "/>\n" }
  claim if shade == :model {
    result.text().bytes
      == opening + "><title>" + title(stroke, number).bytes.html_escaped() + "</title></path>\n"
  }

  commands = route(stroke.trace, sizes)
  match shade {
    :model => "<path d=\"{commands}\"><title>{title(stroke, number)}</title></path>\n"
    :tracing => "<path d=\"{commands}\"/>\n"
  }
}

fn title(stroke: Stroke, number: Int) -> Text { "{number}: {report.trail(stroke)}" }

fn route(trace: Trace, sizes: Sizes) -> Text {
  // The brush goes down once, at the start, and then follows each segment in turn.
  claim result.bytes
    == "M{paper.xy(sizes.spot(trace.start))}".bytes
      + trace.segments.flat_map(segment => command(segment, sizes).bytes)

  var text = "M{pair(trace.start, sizes)}"
  for segment in trace.segments { text.add(command(segment, sizes)) }
  text
}

fn command(segment: Segment, sizes: Sizes) -> Text {
  // In SVG, L, Q and C take one, two and three points.
  spec points = segment.points().map(point => paper.xy(sizes.spot(point)))
  claim result == " {["L", "Q", "C"][points.size - 1]}".bytes + points.join(" ")

  match segment {
    :line(end) => " L{pair(end, sizes)}"
    :quadratic(control, end) => " Q{pair(control, sizes)} {pair(end, sizes)}"
    :cubic(first, second, end) => " C{pair(first, sizes)} {pair(second, sizes)} {pair(end, sizes)}"
  }
}

fn pair(point: Point, sizes: Sizes) -> Text { paper.xy(sizes.spot(point)) }
