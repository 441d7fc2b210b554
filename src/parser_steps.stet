// Reads what a rule draws.
part of parser

// With four places, a percentage is a whole number of geometry's millionths.
type Number = Decimal(4)

const number_chars = ascii_set("0123456789.-")

// Reads all that a rule draws.
fn Parser.body(edit self) -> List<Step> { @block().flattened() }

fn Parser.block(edit self) -> Arrangement {
  @input.expect_token("\{")
  var items = List<Arrangement>()
  while not @input.eat_token("}") { items.push(@step()) }
  :sequence(items)
}

fn Parser.step(edit self) -> Arrangement {
  max_depth style.max_nesting

  start = @next_offset()
  drawn: Arrangement = match @word() {
    "stroke" => :single(:stroke(@trace()))
    "draw" => :single(:shape(@shape_name(), geometry.full_frame))
    "across" => :shared(:across, @shares())
    "down" => :shared(:down, @shares())
    "" if @input.peek_byte() == '{' => @block()
    else => fail @input.error_at(start, "expected `stroke`, `draw`, `across`, `down` or `}`")
  }

  if @eat_keyword("in") { :fitted(drawn, @frame()) } else { drawn }
}

// Reads a list such as `{ 2: draw ㄱ  1: gap  2: draw ㄱ }`.
fn Parser.shares(edit self) -> List<Share> {
  @input.expect_token("\{")
  var shares = List<Share>(), total = 0
  while not @input.eat_token("}") {
    start = @next_offset()
    weight = Weight.of(@decimal<Number>().units)
      else fail @input.error_at(start, "a share has to be above 0")
    total = total.checked_add(weight)
      else fail @input.error_at(start, "the shares are too large to add up")
    @input.expect_token(":")
    contents: Arrangement = if @eat_keyword("gap") { :sequence([]) } else { @step() }
    shares.push(Share { weight, contents })
  }

  shares
}

fn Parser.shape_name(edit self) -> Text {
  start = @next_offset()
  name = @word()
  if name.is_empty() {
    fail @input.error_at(start, "expected the name of what to draw")
  }

  name
}

fn Parser.trace(edit self) -> Trace {
  start = @point()
  var segments: List<Segment> = [@segment()]
  while @peek_word() is "to" | "via" { segments.push(@segment()) }
  Trace { start, segments }
}

fn Parser.segment(edit self) -> Segment {
  if not @eat_keyword("via") { return :line(@destination()) }
  first = @point()
  is_cubic = @input.skip_to_token() is some(next) and number_chars.has(next)
  if not is_cubic { return :quadratic(first, @destination()) }
  second = @point()
  :cubic(first, second, @destination())
}

fn Parser.destination(edit self) -> Point {
  @expect_keyword("to")
  @point()
}

fn Parser.frame(edit self) -> Frame {
  start = @next_offset()
  top_left = @point()
  bottom_right = @destination()
  if top_left.x >= bottom_right.x or top_left.y >= bottom_right.y {
    fail @input.error_at(start, "a box has to go from its top left corner to its bottom right")
  }

  Frame { top_left, bottom_right }
}

fn Parser.point(edit self) -> Point {
  x = @percentage()
  @input.expect_token(",")
  Point { x, y: @percentage() }
}

fn Parser.percentage(edit self) -> geometry.Fraction {
  start = @next_offset()
  number = @decimal<Number>()
  geometry.Fraction.of(number.units)
    else fail @input.error_at(start, "expected a number from 0 to 100")
}

fn Parser.decimal<D: Decimal>(edit self) -> D {
  start = @next_offset()
  digits = @input.eat_while(number_chars)
  if digits.is_empty() { fail @input.error_at(start, "expected a number") }
  D.read(digits) else fail @input.error_at(
    start,
    "can't read {digits} as a number with up to {D.places} decimal places",
  )
}
