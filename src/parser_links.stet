// Checks how shapes refer to each other, once all of them have been read.
part of parser

// A rule for the shape `from`, which begins at `offset`, draws the shape `to`.
type Link { from: Text, to: Text, offset: Size }

fn Parser.check_links(self) {
  if @links.first_where(link => not @shapes.has(link.to)) is some(link) {
    fail @input.error_at(link.offset, "{link.from} draws {link.to}, which isn't defined")
  }

  match graph.dependency_order(@shapes.keys(), @links.map(link => (link.from, link.to))) {
    :sorted(names) => @check_depth(names)
    :cycle(names) => {
      link = @links.first_where(link => names.has(link.from) and names.has(link.to))
        else panic("a cycle is made of links")
      fail @input.error_at(link.offset, "{link.from} is drawn inside itself, by way of {link.to}")
    }
  }
}

// Each of `names` comes after the shapes that it draws.
fn Parser.check_depth(self, names: [Text]) {
  links_from = @links.group_by(link => copy link.from)
  var depths = Map<Text, Int>()
  for name in names {
    var depth = 1
    if links_from.get(name) is some(links) {
      for link in links {
        depth = max(depth, 1 + (depths.get(link.to) else panic("a part comes before its users")))
        if depth > style.max_nesting {
          fail @input.error_at(link.offset, "parts are nested more than {style.max_nesting} deep")
        }
      }
    }

    depths[name] = depth
  }
}
