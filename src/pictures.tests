// Reads a saved page of maps the way that someone looking at it would, for the tests of several
// modules. It shares nothing with the code that draws one.

// `text` is what follows the tag, up to the next one.
pub data Tag { name: Text, attributes: Map<Text, Text>, text: Text }

pub fn Tag.get(self, attribute: Str) -> Text { @attributes.get(attribute) else "" }
pub fn Tag.number(self, attribute: Str) -> F64 { numbers(@get(attribute))[0] }

// Returns every number in a text such as "M715-9v6h110v-6".
pub fn numbers(text: Str) -> List<F64> {
  var spaced = ""
  for byte in text.bytes {
    if byte == '-' { spaced.push(' ') }
    spaced.push(if byte is '0'..='9' | '.' | '-' { byte } else { ' ' })
  }

  spaced.words().filter_map(word => word.to_float())
}

// Returns the opening tags, and expects each of them to be closed in turn.
pub fn tags(svg: Str) -> List<Tag> {
  var found = List<Tag>(), open = List<Text>()
  for piece in svg.split('<').list()[1..] {
    (inside, some(text)) = piece.cut('>') else panic("a tag doesn't end")
    if inside.strip_prefix("/") is some(closed) {
      expect open.pop() == closed
      continue
    }

    (name, rest) = inside.replace("'", "\"").cut(' ')
    var attributes = Map<Text, Text>()
    for pair in (rest else "").split('"').list().chunks(2) {
      if pair is [key, value] { attributes[key.trim().trim_suffix("=")] = value }
    }

    if not inside.ends_with("/") { open.push(name) }
    found.push(Tag { name, attributes, text })
  }

  expect open.is_empty()
  found
}

// Returns what's painted, from the bottom up, with each group in the place where it's used.
pub fn painted(svg: Str) -> List<Tag> {
  (defined, some(page)) = svg.cut_text("</defs>") else panic("nothing is defined")
  var groups = Map<Text, List<Tag>>(), link = "none yet"
  for tag in tags("{defined}</defs></svg>") {
    if tag.name == "g" and tag.get("id") != "" { link = "#{tag.get("id")}" }
    groups.get_or_insert(link, []).push(tag)
  }

  tags("<svg>{page}").flat_map(tag => groups.get(tag.get("href")) else [tag])
}

// Something with a name, and where it is in its map's pixels.
pub data Mark { name: Text, x: F64, y: F64 }

fn marks(part: [Tag], symbols: [Str]) -> List<Mark> {
  var found = List<Mark>()
  for index, tag in part {
    if symbols.has(tag.get("href")) and part[index + 1].name == "title" {
      found.push(Mark { name: part[index + 1].text, x: tag.number("x"), y: tag.number("y") })
    }
  }

  found
}

pub data Extent { left: F64, right: F64, top: F64, bottom: F64 }

pub fn Extent.is_clear_of(self, other: Extent) -> Bool {
  @right <= other.left or other.right <= @left or @bottom <= other.top or other.bottom <= @top
}

fn extent(words: Tag) -> Extent {
  (left, base) = (words.number("x"), words.number("y"))
  Extent { left, right: left + words.number("textLength"), top: base - 10.0, bottom: base + 3.0 }
}

// A route's name on a map, with the pylons and the corners of each line that look like the sample
// beside it.
pub data Name { text: Text, extent: Extent, pylons: List<Mark>, lines: List<List<F64>> }

fn Tag.looks_like(self, other: Tag) -> Bool {
  looks = ["fill", "stroke", "stroke-width", "stroke-dasharray"]
  @name == other.name and looks.all(look => @get(look) == other.get(look))
}

// A sample follows its name, and is a line's two strokes and a pylon.
fn names(drawn: [Tag]) -> List<Name> {
  starts = List.filled_by(drawn.size, at => at).filter(at => drawn[at].get("font-weight") == "bold")
  starts.map(at => {
    sample = drawn[at + 1..].first_items(3)
    lines = drawn[..starts[0]].filter(
      tag => tag.name == "polyline" and sample.any(part => part.looks_like(tag))
    )
    Name {
      text: drawn[at].text,
      extent: extent(drawn[at]),
      pylons: sample
        .filter(part => part.name == "use")
        .flat_map(part => marks(drawn, [part.get("href")])),
      lines: lines.map(line => numbers(line.get("points"))),
    }
  })
}

// `colors` has each cell's color, and `labels` what the legend says of it. `routes` has each
// route's label and `owners` each work's, at the spot that it points to.
pub data ReadMap {
  title: Text,
  note: Text,
  width: F64,
  height: F64,
  colors: List<Text>,
  labels: List<Text>,
  pylons: List<Mark>,
  routes: List<Mark>,
  names: List<Name>,
  owners: List<Mark>,
}

// Follows the line from the middle of each boxed label to its other end. A route's is bold.
fn pointed_at(part: [Tag], weight: Str) -> List<Mark> {
  lines = part.filter(tag => tag.name == "polyline").map(tag => numbers(tag.get("points")))
  var found = List<Mark>()
  for index, tag in part {
    if tag.get("textLength") == "" or tag.get("font-weight") != weight { continue }
    box = part[index - 1]
    x = box.number("x") + box.number("width") / 2.0
    y = box.number("y") + box.number("height") / 2.0
    line = lines.first_where(ends => ends is [_, _, a, b] and (a - x).hypot(b - y) < 0.2)
      else panic("a label points at nothing")
    found.push(Mark { name: tag.text, x: line[0], y: line[1] })
  }

  found
}

fn read_map(part: [Tag], legend: Map<Text, Text>) -> ReadMap {
  texts = part.filter(tag => tag.name == "text")
  window = part.find_where(tag => tag.name == "svg") else panic("a map has no window")
  (width, height) = (part[window].number("width"), part[window].number("height"))
  per_cell = part[window + 1].number("transform")
  columns = (width / per_cell).round().to_int_clamped()
  rows = (height / per_cell).round().to_int_clamped()
  expect 0 < columns <= 100 and 0 < rows <= 100  // The tests' grids are small.
  var colors: List<Text> = List.filled(columns * rows, "")
  for path in part.filter(tag => tag.name == "path") {
    for run in numbers(path.get("d")).map(number => number.to_int_clamped()).chunks(5) {
      [west, row, east, 1, back] = run else panic("a run isn't one row deep")
      expect back == west and east <= columns
      for cell in row * columns + west..row * columns + east {
        expect replace(edit colors[cell], path.get("fill")) == ""
      }
    }
  }

  ReadMap {
    title: texts[0].text,
    note: texts[1].text,
    width,
    height,
    labels: colors.map(color => legend.get(color) else panic("\"{color}\" isn't in the legend")),
    colors,
    names: names(part[window..]),
    owners: pointed_at(part, ""),
    pylons: marks(part, ["#pylon", "#pylon-hollow", "#pylon-solid"]),
    routes: pointed_at(part, "bold"),
  }
}

// Returns what the key calls each outline that's drawn like one of its swatches, and its corners.
fn outlines(drawn: [Tag], key: [Tag]) -> List<Text> {
  var found = List<Text>()
  for shape in drawn.filter(tag => tag.name == "polygon") {
    for index, swatch in key {
      if swatch.looks_like(shape) { found.push("{key[index + 1].text}: {shape.get("points")}") }
    }

    if shape.get("fill").starts_with("url") {
      expect drawn.any(tag => shape.get("fill") == "url(#{tag.get("id")})")
    }
  }

  found
}

// `legend` has the label of each color, from left to right. `key` is the line at the foot.
pub data ReadPage {
  title: Text,
  subtitle: Text,
  legend: Map<Text, Text>,
  homes: List<Mark>,
  outlines: List<Text>,
  maps: List<ReadMap>,
  key: List<Tag>,
}

pub fn read(svg: Str) -> ReadPage {
  all = tags(svg)
  texts = all.filter(tag => tag.name == "text")

  // A swatch's label is the text that's under it. No two swatches may share a color.
  var legend = Map<Text, Text>()
  for swatch in all.filter(tag => tag.name == "rect" and tag.get("height") == "14") {
    left = swatch.number("x")
    [label] = texts.filter(tag => {
      tag.get("text-anchor") == "middle" and left < tag.number("x") < left + swatch.number("width")
    }) else panic("a swatch doesn't have one label")

    expect not legend.has(swatch.get("fill"))
    legend[swatch.get("fill")] = label.text
  }

  // Each map begins with its title, and the key with the pylon's symbol.
  key = all.find_last_where(tag => tag.get("href") == "#pylon") else panic("there's no key")
  var starts = List
    .filled_by(all.size, at => at)
    .filter(at => all[at].get("y") == "14" and all[at].get("font-size") == "14")
  starts.push(key)
  ReadPage {
    title: texts[0].text,
    subtitle: texts[1].text,
    legend,
    homes: marks(all, ["#home"]),
    outlines: outlines(all[..key], all[key..]),
    maps: List.filled_by(starts.size - 1, at => read_map(all[starts[at]..starts[at + 1]], legend)),
    key: all[key..],
  }
}
