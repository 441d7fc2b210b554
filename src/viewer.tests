// Reads a picture or a sheet back as a browser would place it, in millimeters on the page. It knows
// only a few elements, attributes and CSS rules, and panics at any other, since that one might
// scale, move or hide the ink. Before you teach it a new one, work out what that does to the brush.
import html
import vectors { Vec2 }
import ./paper { Spot }

// Something that's painted. Its attributes include those of the groups around it.
pub data Element { tag: Text, origin: Spot, attributes: Map<Text, Text>, text: Text = "" }

// A practice square, with the elements inside it in the order that they're painted.
pub data Square { corner: Spot, side: F64, elements: List<Element> = [] }

pub data Page {
  width: F64,
  height: F64,
  background: Text = "",
  squares: List<Square> = [],
  labels: List<Element> = [],
}

// One step of a path, such as `Q` with its two points.
pub data Command { letter: Text, points: List<Spot> }

const known_css = [
  "@page \{ size: A4; margin: 0 }",
  "body \{ margin: 0 }",
  "svg \{ display: block }",
  "svg + svg \{ break-before: page }",
]

table known_attributes(tag: Str) -> Str {
  "html" or "head" or "title" or "style" or "body" => ""
  "meta"   => "charset"
  "svg"    => "xmlns width height viewBox viewbox font-family stroke-linecap stroke-linejoin"
  "g"      => "class transform fill stroke stroke-width font-weight text-anchor"
  "rect"   => "width height fill"
  "path"   => "d stroke stroke-width stroke-dasharray"
  "circle" => "cx cy r fill"
  "text"   => "x y font-size fill"
  else     => panic("an unknown element")
}

pub fn pages(document: Str) -> List<Page> {
  var found = List<Page>(), open = List<Element>(), css = ""
  for token in html.tokens(document) {
    match token {
      :start(tag) => {
        if tag.name == "svg" {
          if open.any(outer => outer.tag == "svg") { panic("one drawing is inside another") }
          found.push(blank_page(tag))
        }

        element = element_of(tag, open)
        if tag.is_self_closing {
          paint(edit found, element)
        } else if tag.name != "meta" {
          open.push(element)
        }
      }
      :text(text) => if edit open.last() is some(inner) { inner.text.add(text) }
      :end(name) => {
        element = open.pop() else panic("an end tag has no start")
        if element.tag != name { panic("the tags don't nest") }
        if name == "style" { css.add(element.text) }
        if name == "title" and edit open.last() is some(titled) { titled.text.add(element.text) }
        if name is "rect" | "path" | "circle" | "text" { paint(edit found, element) }
      }
      :comment(_) => {}
    }
  }

  if not open.is_empty() { panic("an element is left open") }
  if document.contains("<body") and css != known_css.join(" ") { panic("unknown CSS: {css}") }
  found
}

// Returns the pages of a sheet or a copybook, without their numbers. It first checks that each is
// A4, has its number and something else, stays within the margins and has nothing that overlaps.
pub fn checked_pages(document: Str) -> List<Page> {
  var found = pages(document)
  for at, edit page in found {
    expect page.width == 210.0 and page.height <= 297.0
    expect not page.has_overlap() and page.margin() > 5.0
    expect page.labels.pop()?.text == "{at + 1}"
    expect page.margin() >= 14.99
    expect not (page.squares.is_empty() and page.labels.is_empty())
  }

  found
}

fn blank_page(svg: html.Tag) -> Page {
  width = svg.get("width")?.strip_suffix("mm") else panic("the width isn't in millimeters")
  height = svg.get("height")?.strip_suffix("mm") else panic("the height isn't in millimeters")
  if svg.get("viewbox") != "0 0 {width} {height}" { panic("a unit isn't a millimeter") }
  Page { width: number(width), height: number(height) }
}

fn element_of(tag: html.Tag, open: [Element]) -> Element {
  var element = Element { tag: tag.name, origin: Vec2.zero(), attributes: Map() }
  if open.last() is some(outer) {
    element.origin = outer.origin
    element.attributes = outer.attributes
  }

  for (name, value) in tag.attributes {
    if not known_attributes(tag.name).words().has(name) { panic("an unknown attribute: {name}") }
    element.attributes[name] = value
    if name == "transform" {
      offset = value.strip_prefix("translate(")?.strip_suffix(")") else panic("it isn't just moved")
      element.origin = element.origin + pair(offset, ' ')
    }
  }

  element
}

// Each square begins with its outline. Text without a class is a caption or a page's number.
fn paint(edit found: List<Page>, element: Element) {
  edit page = found.last() else panic("an element is outside the drawings")
  if element.tag == "rect" and element.get("width") == "100%" {
    if not (page.squares.is_empty() and page.labels.is_empty()) {
      panic("the background is on top")
    }

    page.background = element.get("fill")
  } else if element.tag == "rect" {
    if element.get("width") != element.get("height") { panic("a square isn't square") }
    page.squares.push(Square { corner: element.origin, side: element.length("width") })
  } else if element.tag == "text" and element.get("class") == "" {
    page.labels.push(element)
  } else {
    edit square = page.squares.last() else panic("an element comes before any square")
    square.elements.push(element)
  }
}

pub fn Square.elements_of(self, class: Str, tag: Str) -> List<Element> {
  @elements.filter(element => element.get("class") == class and element.tag == tag)
}

// Returns "" if it has no such attribute.
pub fn Element.get(self, name: Str) -> Str {
  if @attributes.get(name) is some(value) { value } else { "" }
}

pub fn Element.length(self, name: Str) -> F64 { number(@get(name)) }

// A circle's center, or where a text's baseline is anchored.
pub fn Element.position(self) -> Spot {
  (x, y) = if @tag == "circle" { ("cx", "cy") } else { ("x", "y") }
  @origin + Vec2 { x: @length(x), y: @length(y) }
}

pub fn Element.commands(self) -> List<Command> {
  var commands = List<Command>()
  for word in @get("d").replace("Z", " Z").words() {
    has_letter = word[0].is_letter()
    if has_letter { commands.push(Command { letter: word[..1], points: [] }) }
    edit command = commands.last() else panic("a path begins with a letter")
    digits = if has_letter { word[1..] } else { word }
    if not digits.is_empty() { command.points.push(@origin + pair(digits, ',')) }
  }

  commands
}

fn pair(text: Str, separator: Ascii) -> Spot {
  (x, some(y)) = text.cut(separator) else panic("{text} isn't two numbers")
  Vec2 { x: number(x), y: number(y) }
}

fn number(text: Str) -> F64 { text.to_float() else panic("{text} isn't a number") }

data Bounds { top_left: Spot, bottom_right: Spot }

// Each of two neighbors' edges is rounded to the nearest 0.01 mm, more than once.
const touching = 0.03

// In hundredths of the font's size, as measured in DejaVu Sans, which is a wide default font.
const advances: List<(Text, Int)> = [
  ("ijl", 28),
  ("IJ", 29),
  (" ,·", 32),
  (":", 34),
  ("f", 35),
  ("-", 36),
  ("t()", 39),
  ("r", 41),
  ("_–", 50),
  ("sz", 52),
  ("c", 55),
  ("L", 56),
  ("kF", 58),
  ("vxy", 59),
  ("P", 60),
  ("aoTY", 61),
  ("e", 62),
  ("bdghnpquES", 63),
  ("0123456789", 64),
  ("K", 66),
  ("AV", 68),
  ("BRXZ", 69),
  ("C", 70),
  ("U", 73),
  ("HN", 75),
  ("DG", 77),
  ("OQ", 79),
  ("w", 82),
  (">", 84),
  ("M", 86),
  ("m", 97),
  ("W", 99),
]

// Hangul is as wide as its size.
fn advance(char: Char) -> Int {
  advances.first_where(((chars, _)) => chars.contains("{char}"))?.1 else 100
}

fn label_bounds(label: Element) -> Bounds {
  size = label.length("font-size")
  width = F64(label.text.char_list().sum(advance)) / 100.0 * size
  Bounds {
    top_left: label.position() - Vec2 { x: 0.0, y: size },
    bottom_right: label.position() + Vec2 { x: width, y: 0.0 },
  }
}

fn Page.all_bounds(self) -> List<Bounds> {
  @squares.map(square => Bounds {
    top_left: square.corner,
    bottom_right: square.corner + Vec2 { x: square.side, y: square.side },
  }) + @labels.map(label_bounds)
}

// Whether any square or line of text covers part of another.
pub fn Page.has_overlap(self) -> Bool {
  all = @all_bounds()
  for at, bounds in all {
    for earlier in all[..at] {
      common = bounds.bottom_right.min(earlier.bottom_right) - bounds.top_left.max(earlier.top_left)
      if min(common.x, common.y) > touching { return true }
    }
  }

  false
}

// The least distance from a square or a line of text to the page's edge.
pub fn Page.margin(self) -> F64 {
  var least = F64.infinity()
  for bounds in @all_bounds() {
    gap = bounds.top_left.min(Vec2 { x: @width, y: @height } - bounds.bottom_right)
    least = min(least, min(gap.x, gap.y))
  }

  least
}
