// The results in words and numbers: the ranking, and the homes' lists that it was made from.
import csv
import printf
import unicode
import ./outlooks { Outlook, Sighting, are_lists_of }
import ./ranking
import ./survey { Home, Route, Survey }
import ./views { Season }
import ./works { Year }

// Both are printed in full, so that the clerk can add up the lists and get the ranking's figures.
type Meters = Decimal(2)
type Millimeters = Decimal(3)

// Without this mark, Excel garbles accented names.
const byte_order_mark = "\u{feff}"

pub fn ranking_table(survey: Survey, routes: [List<Outlook>]) -> Text {
  proved require are_lists_of(survey, routes)

  var rows: List<List<Text>> = [
    ["", "", "", "", "Homes in", "Homes in", "Sightings", "Sightings"],
    ["Place", "Route", "Pylons", "Impact", "summer", "winter", "in summer", "in winter"],
  ]
  for standing in ranking.rank(routes) {
    route = survey.routes[standing.route]
    homes = routes[standing.route]
    rows.push([
      "{standing.place}",
      route.name,
      "{route.pylons.size}",
      "{Millimeters.units(standing.impact)}",
      "{ranking.homes_in_sight(homes, :summer)}",
      "{ranking.homes_in_sight(homes, :winter)}",
      "{ranking.sightings(homes, :summer)}",
      "{ranking.sightings(homes, :winter)}",
    ])
  }

  table =
    unicode.format_table(rows, [:right, :left, :right, :right, :right, :right, :right, :right])
  """
    {table}
    Homes counts those that see any pylon, out of {survey.homes.size}. A sighting is one home seeing one pylon.
    Impact adds up how large every sighting looks, in summer and again in winter, as millimeters
    on a ruler held at arm's length. The least impact comes first.

    """
}

const table_years: List<Year> = [0, 5, 15, 30]

// Returns a route's impact with no works, and then in each of `table_years`.
fn impacts_over_time(survey: Survey, route: Route) -> List<Int> {
  untouched = ranking.impact(outlooks.of_route(survey, Route { ..route, works: [] }, 0))
  [untouched] + table_years.map(year => ranking.impact(outlooks.of_route(survey, route, year)))
}

// Each year's figure is the impact that a run for that year ranks the route by.
pub proof fn figures_agree_with_runs(survey: Survey, year: Year, lists: [List<Outlook>], at: Size) {
  require at < survey.routes.size, are_lists_of(Survey { ..survey, year }, lists)
  require outlooks.of_route(Survey { ..survey, year }, survey.routes[at], year) returns _

  claim if impacts_over_time(survey, survey.routes[at]) returns figures
      and ranking.impact(lists[at]) returns impact {
    (year != 0 or figures[1] == impact)
      and (year != 5 or figures[2] == impact)
      and (year != 15 or figures[3] == impact)
      and (year != 30 or figures[4] == impact)
  }
}

// This follows the ranking, in the same order, unless there are no works.
pub fn years_table(survey: Survey, routes: [List<Outlook>]) -> Text {
  proved require are_lists_of(survey, routes)

  if not survey.has_works() { return "" }
  var rows: List<List<Text>> = [["Route", "No works"] + table_years.map(year => "Year {year}")]
  for standing in ranking.rank(routes) {
    route = survey.routes[standing.route]
    figures = impacts_over_time(survey, route).map(impact => "{Millimeters.units(impact)}")
    rows.push([route.name] + figures)
  }

  table = unicode.format_table(rows, [:left, :right, :right, :right, :right, :right])
  "\nThe ranking, lists and maps are for year {survey.year}. Impact as the years pass:\n{table}"
}

// Returns an empty line, the heading and a line for each item, or nothing if there are no items.
fn notice(heading: Str, items: [Text]) -> Text {
  if items.is_empty() { return "" }
  lines = items.map(item => "  {printf.replace_control_chars(item)}\n")
  "\n{heading}\n{lines.join("")}"
}

pub fn warnings_notice(warnings: [Text]) -> Text { notice("Please check:", warnings) }

// This follows the saved ranking, for those who are given the folder and never saw the run.
pub fn leftovers_notice(file_names: [Text]) -> Text {
  notice("These maps are left from before, and aren't part of these results:", file_names)
}

fn is_letter_and_digits(name: Str) -> Bool {
  name.size > 1 and name.bytes[0].is_letter() and name.bytes[1..].all(byte => byte.is_digit())
}

// In a column of words, an apostrophe marks what a spreadsheet would run or change. The writer
// would mark E1 too, as if it were part of a number like 1E5, so each cell is given its own format.
fn add_row(edit sheet: csv.Writer, columns: [csv.ColumnFormat], cells: [Text]) {
  require columns.size == cells.size

  formats: List<csv.ColumnFormat> = List.filled_by(columns.size, at => {
    if columns[at] is :words and is_letter_and_digits(cells[at]) { :general } else { columns[at] }
  })

  // No cell is null, but only this call takes formats for a single row.
  sheet.write_row_with_nulls(cells, List.filled(cells.size, false), formats)
}

fn counts_row(home: Home, route: Route, season: Season, list: [Sighting]) -> List<Text> {
  // The count is the length of the list that's beside it.
  claim result.size == 5 and result[3] == "{list.size}"
  claim result[4] == list.map(seen => route.pylons[seen.pylon].name).join("; ")

  names = list.map(seen => route.pylons[seen.pylon].name)
  [home.name, route.name, season.name, "{names.size}", names.join("; ")]
}

// Has a row for each home, route and season, with the count and the list that it counts.
pub fn counts_sheet(survey: Survey, routes: [List<Outlook>]) -> Text {
  proved require are_lists_of(survey, routes)

  columns: List<csv.ColumnFormat> = [:words, :words, :general, :general, :words]
  var sheet = csv.Writer.for_people(',')
  sheet.write_row(["home", "route", "season", "count", "pylons"])
  for home_index, home in survey.homes {
    for route_index, route in survey.routes {
      for season in Season.all {
        list = routes[route_index][home_index].list(season)
        add_row(edit sheet, columns, counts_row(home, route, season, list))
      }
    }
  }

  byte_order_mark + sheet.take_text()
}

// Has a row for each entry of each list.
pub fn sightings_sheet(survey: Survey, routes: [List<Outlook>]) -> Text {
  proved require are_lists_of(survey, routes)

  // The names that the clerk typed are words. The season and the four figures are never marked.
  columns: List<csv.ColumnFormat> = [
    :words,
    :words,
    :general,
    :words,
    :general,
    :general,
    :general,
    :general,
  ]
  var sheet = csv.Writer.for_people(',')
  sheet.write_row([
    "home", "route", "season", "pylon", "distance_m", "height_m", "showing_m", "impact_mm",
  ])
  for home_index, home in survey.homes {
    for route_index, route in survey.routes {
      for season in Season.all {
        for seen in routes[route_index][home_index].list(season) {
          pylon = route.pylons[seen.pylon]
          add_row(edit sheet, columns, [
            home.name,
            route.name,
            season.name,
            pylon.name,
            "{Meters.units(seen.distance)}",
            "{Meters.units(pylon.height)}",
            "{Meters.units(seen.shown)}",
            "{Millimeters.units(seen.apparent_size())}",
          ])
        }
      }
    }
  }

  byte_order_mark + sheet.take_text()
}
