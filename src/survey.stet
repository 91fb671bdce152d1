// Reads the clerk's spreadsheets: the woods, the homes, the pylons and the works.
import csv
import unicode
import ./ground { Ground, Spot }
import ./input { Mistake, Quantity }
import ./plots { Outline, Plot }
import ./sight_line { Observer, max_centimeters }
import ./views { Land, Pylon }
import ./woods { Kind, Wood }
import ./works { Job, Planting, Regrowth, Work, Year }

// `line` is its line in homes.csv.
pub data Home { name: Text, observer: Observer, line: Int = 0 }
pub data Route { name: Text, pylons: List<Pylon>, works: List<Work> = [] }

// Each is the name of a CSV file.
pub type Sheet = woods | homes | pylons | works

// What a warning needs to know of how a sheet was typed, which its entries don't show.
pub type Doubt =
  | swallowing_row(sheet: Sheet, first_line: Int)  // It may have swallowed another.
  | ignored_heading(Text)                          // It's in homes.csv, and may mean "eye".

// What was read from one sheet.
pub data Reading<T> { entries: List<T>, doubts: List<Doubt> = [] }

// `eye_height` is for the maps. A home may have its own.
pub data Survey {
  land: Land,
  homes: List<Home>,
  routes: List<Route>,
  eye_height: F64,
  doubts: List<Doubt> = [],
  year: Year = 0,  // the one that the ranking, the lists and the maps are for
}

pub fn Survey.has_works(self) -> Bool { @routes.any(route => not route.works.is_empty()) }

// Returns the land as this route's own works leave it in that year.
pub fn Route.land_in(self, year: Year, land: Land) -> Land {
  claim identical(result.changes, works.changes_in(@works, year))
  claim identical(Land { ..result, changes: land.changes }, land)

  Land { ..land, changes: works.changes_in(@works, year) }
}

data Row { line: Int, cells: Map<Text, Text> }

// `headings` has each one that isn't blank, as it was typed, under its key and from the left.
data Rows { headings: Map<Text, Text>, filled: List<Row>, doubts: List<Doubt> }

// Names that read the same have the same key, whatever their case and spacing, and whatever
// invisible characters were pasted in with them.
fn name_key(name: Str) -> Text {
  var visible = ""
  for char in name.chars {
    if not unicode.is_default_ignorable(char) { visible.push_char(char) }
  }

  unicode.name_key(unicode.words(visible).join(" "))
}

// A ditto mark on each of two rows makes one quoted cell of all that's between them.
fn may_hold_a_row(cell: Str) -> Bool { cell.has(',') and (cell.has('\n') or cell.has('\r')) }

// Columns are found by their headings, so the clerk may order them freely and add others.
fn rows(sheet: Sheet, text: Str, headings: [Str]) -> Rows {
  {
    var reader = csv.named_reader(text, ','), found = List<Row>(), doubts = List<Doubt>()
    typed = copy reader.names
    reader.rename_columns(heading => name_key(heading))
    if headings.first_where(heading => not reader.names.any(name => name == heading))
        is some(missing) {
      fail Mistake { line: 1, message: "there's no column headed \"{missing}\"" }
    }

    while reader.next() {
      if reader.row.any(cell => may_hold_a_row(cell)) {
        doubts.push(:swallowing_row(sheet, reader.line))
      }

      var cells = Map<Text, Text>()
      for index, heading in reader.names { cells[heading] = unicode.trim(reader.row[index]) }

      // A spreadsheet saves an empty row as a line of commas.
      if cells.any((_, cell) => not cell.is_empty()) {
        found.push(Row { line: reader.line, cells })
      }
    }

    var named = Map<Text, Text>()
    for index, key in reader.names {
      if not key.is_empty() { named[key] = unicode.trim(typed[index]) }
    }

    Rows { headings: named, filled: found, doubts }
  } catch csv.ParseError(e) {
    fail Mistake { line: e.line, message: "{e.kind.message()}" }
  }
}

fn Row.mistake(self, message: Str) -> Mistake { Mistake { line: @line, message } }

fn Row.is_blank(self, heading: Str) -> Bool { (@cells.get(heading)?.size else 0) == 0 }

fn Row.text(self, heading: Str) -> Text {
  if @is_blank(heading) { fail @mistake("{heading} is blank") }
  @cells[heading]
}

fn Row.meters(self, heading: Str, quantity: Quantity) -> F64 {
  input.meters(@text(heading), quantity, heading, @line)
}

fn Row.off_the_ground(self, name: Str, ground: Ground) -> Mistake {
  (low, high) = (ground.southwest, ground.northeast())
  extent = "east {low.east} to {high.east} and north {low.north} to {high.north}"
  @mistake("{name} is off the ground's grid, which covers {extent}")
}

fn Row.spot(self, name: Str, ground: Ground) -> Spot {
  spot = Spot { east: @meters("east", :coordinate), north: @meters("north", :coordinate) }
  if not ground.covers(spot) { fail @off_the_ground(name, ground) }
  spot
}

// A wood may run off the grid, but one that's wholly to one side of it must have been mistyped.
fn is_beside(outline: [Spot], ground: Ground) -> Bool {
  outline.all(corner => corner.east < ground.southwest.east)
    or outline.all(corner => corner.north < ground.southwest.north)
    or outline.all(corner => corner.east > ground.northeast().east)
    or outline.all(corner => corner.north > ground.northeast().north)
}

fn Row.outline(self, name: Str, ground: Ground) -> Outline {
  var corners = List<Spot>()
  typed = @text("outline")
  for corner in typed.split(';') {
    if corner.is_blank() { continue }
    [east, north] = corner.words().list()
      else fail @mistake("each corner is an east and a north, as in \"0 0; 90 0; 0 40\"")
    corners.push(Spot {
      east: input.meters(east, :coordinate, "a corner's east", @line),
      north: input.meters(north, :coordinate, "a corner's north", @line),
    })
  }

  outline = Outline.of(corners) else fail @mistake("an outline needs at least three corners")
  if is_beside(outline, ground) { fail @off_the_ground(name, ground) }
  outline
}

// This is a step apart from reading the outline because only a row's first mistake is reported, and
// a wood's height is checked between the two.
fn Row.plot(self, take outline: Outline) -> Plot {
  plot = Plot(outline)
  if not plot.has_ground() {
    fail @mistake("the outline has no ground inside it. Go around the trees once, even for a hedge")
  }

  plot
}

pub fn read_woods(text: Str, ground: Ground) -> Reading<Wood> {
  table = rows(:woods, text, ["wood", "kind", "height", "outline"])
  entries = table.filled.map(row => {
    name = row.text("wood")
    kind = Kind.from_name(row.text("kind").lower_ascii())
      else fail row.mistake("kind must be deciduous or evergreen")
    outline = row.outline(name, ground)
    height = row.meters("height", :height)
    Wood { name, line: row.line, kind, height, plot: row.plot(outline) }
  })

  Reading { entries, doubts: table.doubts }
}

// `usual_eye_height` is for a home that doesn't give its own.
pub fn read_homes(text: Str, ground: Ground, usual_eye_height: F64) -> Reading<Home> {
  needed = ["home", "east", "north"]
  table = rows(:homes, text, needed)
  var homes = List<Home>(), names = Set<Text>()
  for row in table.filled {
    name = row.text("home")
    if not names.add(name_key(name)) { fail row.mistake("{name} is listed twice") }
    eye_height = if row.is_blank("eye") { usual_eye_height } else { row.meters("eye", :height) }
    observer = Observer { spot: row.spot(name, ground), eye_height }
    homes.push(Home { name, observer, line: row.line })
  }

  var doubts = table.doubts
  if not table.headings.has("eye") {
    for key, heading in table.headings {
      if not needed.has(key) { doubts.push(:ignored_heading(heading)) }
    }
  }

  Reading { entries: homes, doubts }
}

// The routes come in the order in which they're first named.
pub fn read_routes(text: Str, ground: Ground) -> Reading<Route> {
  table = rows(:pylons, text, ["route", "pylon", "east", "north", "height"])
  var routes = Map<Text, Route>(), names = Set<(Text, Text)>()
  for row in table.filled {
    route_name = row.text("route")
    key = name_key(route_name)
    edit route = routes.get_or_insert(key, Route { name: route_name, pylons: [] })
    name = row.text("pylon")

    // Semicolons separate the names in a home's list, which would then look longer than its count.
    if name.has(';') { fail row.mistake("a pylon's name can't have a semicolon") }
    if not names.add((key, name_key(name))) {
      fail row.mistake("{route.name} has two pylons called {name}")
    }

    height = (row.meters("height", :height) * 100.0).round().to_int(1, max_centimeters)
      else panic("the height's range was just checked")
    route.pylons.push(Pylon { name, spot: row.spot(name, ground), height, line: row.line })
  }

  if routes.is_empty() { fail Mistake { line: none, message: "there are no pylons" } }
  Reading { entries: routes.values(), doubts: table.doubts }
}

fn Row.regrowth(self) -> Regrowth? {
  if @is_blank("growth") != @is_blank("mature") {
    fail @mistake("a felling must give both growth and mature, or neither")
  }

  if @is_blank("growth") { return none }
  Regrowth { growth: @meters("growth", :growth), mature: @meters("mature", :height) }
}

fn Row.job(self) -> Job {
  word = @text("kind").lower_ascii()
  if word == "felling" {
    if not @is_blank("height") { fail @mistake("height must be blank for a felling") }
    return :felling(@regrowth())
  }

  kind = Kind.from_name(word) else fail @mistake("kind must be felling, deciduous or evergreen")
  height = @meters("height", :height)
  growth = @meters("growth", :growth)
  mature = @meters("mature", :height)
  if mature < height { fail @mistake("mature can't be less than height") }
  :planting(Planting { kind, height, growth, mature })
}

// Returns the routes, each with its own works.
pub fn read_works(text: Str, ground: Ground, routes: [Route]) -> Reading<Route> {
  table = rows(:works, text, ["route", "work", "kind", "height", "growth", "mature", "outline"])
  var named = Map.of(routes, route => (name_key(route.name), route))
  for row in table.filled {
    route_name = row.text("route")
    edit route = named.get(name_key(route_name))
      else fail row.mistake("pylons.csv has no route called {route_name}")
    name = row.text("work")
    job = row.job()
    route.works.push(Work { name, plot: row.plot(row.outline(name, ground)), job, line: row.line })
  }

  Reading { entries: named.values(), doubts: table.doubts }
}
