// pylons SURVEY OUT
//
// Reads the clerk's files from one folder, saves the results in another, and prints the ranking.
// Only this module uses files.
import cli
import file_details
import io
import system
import ./ground_file
import ./input { Mistake }
import ./maps
import ./outlooks
import ./reports
import ./slips
import ./survey { Reading, Survey }
import ./views { Land }
import ./works { Year }

type EyeHeight = F64 where 0.01 <= it <= 1000.0, "must be from 0.01 to 1000 meters"
type Depth = F64 where 0.0 <= it <= 10_000.0, "must be from 0 to 10000 meters"

// Maps who will see the pylons of each route, and ranks the routes by their effect on homes.
data Options {
  // the folder with ground.asc, woods.csv, homes.csv, pylons.csv and any works.csv
  survey: cli.File,
  out: cli.File,              // the folder for the maps and lists
  eye: EyeHeight = 1.6,       // how high eyes are above the ground
  see_through: Depth = 50.0,  // how much bare wood one can see through
  year: Year = 0,             // how many years the trees of works.csv have grown
}

Options is cli.Cli {
  survey as "SURVEY",
  out as "OUT",
  eye as "--eye METERS",
  see_through as "--see-through METERS",
  year as "--year Y"
}

// Each case holds its part of the message for the user.
type Failure =
  | bad_survey(Text)
  | not_saved(Text)
  | replaced(Text)
  | unconfirmed(Text)
  | not_printed(Text)

fn read_file<T: Owned>(folder: Path, name: Str, parse: fn(Str) -> T fails Mistake) -> T {
  text = io.read_text("{folder}/{name}") catch e { fail Failure.bad_survey(e.unquoted()) }
  parse(text) catch mistake { fail Failure.bad_survey("{name}: {mistake}") }
}

fn read_survey(options: Options) -> Survey {
  // The maps and the homes are given the same eye height, and it's the one that was asked for.
  claim if succeeds {
    identical(result.eye_height, options.eye)
      and identical(result.land.see_through, options.see_through)
      and result.year == options.year
  }

  claim before survey.read_homes(_, _, usual_eye_height) {
    identical(usual_eye_height, options.eye)
  }

  folder = options.survey.path()
  ground = read_file(folder, "ground.asc", text => ground_file.read(text))
  woods = read_file(folder, "woods.csv", text => survey.read_woods(text, ground))
  homes = read_file(folder, "homes.csv", text => survey.read_homes(text, ground, options.eye))
  bare_routes = read_file(folder, "pylons.csv", text => survey.read_routes(text, ground))

  // A link that leads nowhere is there, though reading it would say that it's missing.
  is_there = io.exists("{folder}/works.csv") catch e { fail Failure.bad_survey(e.unquoted()) }
  routes = if is_there {
    read_file(folder, "works.csv", text => survey.read_works(text, ground, bare_routes.entries))
  } else {
    Reading { entries: bare_routes.entries }
  }

  Survey {
    land: Land { ground, woods: woods.entries, see_through: options.see_through },
    homes: homes.entries,
    routes: routes.entries,
    eye_height: options.eye,
    doubts: woods.doubts + homes.doubts + bare_routes.doubts + routes.doubts,
    year: options.year,
  }
}

// The results' folder is opened once, and every file is saved through that. So none can land in
// another folder that takes its place at `path`.
type Destination { path: Path, folder: io.Folder }

fn Destination.is_in_place(self) -> Bool {
  @folder.stat() is some(opened) and io.stat(@path) is some(named) and named.is_same_file(opened)
}

fn Destination.stop_if_replaced(self) {
  if not @is_in_place() { fail Failure.replaced(@folder.name) }
}

// A map's name comes from a route's, so the folder is left to refuse one that's a link. Otherwise
// what's typed in a survey could choose which link's file is overwritten.
fn Destination.save_map(self, picture: maps.Picture) {
  @stop_if_replaced()
  @folder.save(picture.file_name, picture.svg)
}

// The ranking and the lists have fixed names, so each may be a link to another file in the folder.
fn Destination.save_report(self, name: Str, contents: Str) {
  @stop_if_replaced()
  @folder.save(@target_of(name), contents)
}

fn Destination.target_of(self, name: Str) -> Text {
  if @folder.stat(name)?.kind != :link { return name }
  file_details.resolve_inside_text(@path, name, :follow)
}

// Returns the names of the folder's other maps. One that's left from before a route was renamed,
// renumbered or withdrawn could pass for a current one.
fn save_maps(given: Survey, out: Destination) -> List<Text> {
  claim if succeeds { io.Folder.save never failed }

  var drawn = Set<Text>()
  maps.draw_all(given, picture => {
    out.save_map(picture)
    _ = drawn.add(picture.file_name)
  })

  // The folder may have been emptied meanwhile.
  found = Set.of(out.folder.list_names())
  for name in drawn {
    if not found.has(name) { fail out.folder.error(name, :missing) }
  }

  found.keys().filter(name => name.ends_with(".svg") and not drawn.has(name))
}

const unfinished_notice =
  "These results are incomplete, and may be mixed with earlier ones. Run pylons again.\n"

// Only the saved ranking ends with `leftovers_notice`.
data Ranking { printed: Text, leftovers_notice: Text }

// Withdraws any earlier ranking first, and returns the one that's to take its place.
fn save_maps_and_lists(given: Survey, out: Destination) -> Ranking {
  out.save_report("ranking.txt", unfinished_notice)
  leftovers = save_maps(given, out)
  for name in leftovers {
    Log.line("pylons: {name} is left from before, and isn't part of these results")
  }

  lists = given.routes.map(route => outlooks.of_route(given, route, given.year))
  printed = reports.ranking_table(given, lists)
    + reports.years_table(given, lists)
    + reports.warnings_notice(slips.warnings(given))
  out.save_report("counts.csv", reports.counts_sheet(given, lists))
  out.save_report("sightings.csv", reports.sightings_sheet(given, lists))
  Ranking { printed, leftovers_notice: reports.leftovers_notice(leftovers) }
}

type Stage = before_ranking | saving_ranking | after_ranking

// Decides what the user is told of an error in the open folder, at that stage of the saving.
fn Destination.failure(self, stage: Stage, error: io.Error) -> Failure {
  is_incomplete = match stage {
    :before_ranking => true
    // A save can fail after its file is in place, so only the notice shows that it isn't.
    :saving_ranking => (@folder.read_text(@target_of("ranking.txt")) == unfinished_notice) catch _ {
      false
    }
    // Everything is saved, but the disk wouldn't say whether the folder is still in its place.
    :after_ranking => return :unconfirmed(error.unquoted())
  }

  // A save fails in a folder that has been removed, and then that's the thing to report.
  is_known_replaced = (not @is_in_place()) catch _ { false }
  if is_known_replaced { return :replaced(@folder.name) }
  if is_incomplete { :not_saved(error.unquoted()) } else { :unconfirmed(error.unquoted()) }
}

// The ranking is withdrawn first and saved last. So however a run ends, a folder that has a ranking
// has the maps and lists that go with it, and the ranking names any other maps. Returns the ranking
// to print.
fn save_results(given: Survey, path: Path) -> Text {
  folder = io.Folder.open_or_create(path) catch e { fail Failure.not_saved(e.unquoted()) }
  out = Destination { path, folder }
  _lock = out.folder.lock() catch e { fail out.failure(:before_ranking, e) }
  Ranking { printed, leftovers_notice } = save_maps_and_lists(given, out) catch io.Error(e) {
    fail out.failure(:before_ranking, e)
  }

  out.save_report("ranking.txt", printed + leftovers_notice) catch io.Error(e) {
    fail out.failure(:saving_ranking, e)
  }

  out.stop_if_replaced() catch io.Error(e) { fail out.failure(:after_ranking, e) }
  printed
}

fn run(options: Options) {
  // The maps and the ranking are made from the survey as it was read.
  claim before maps.draw_all(drawn, _) {
    any read_survey(asked) returned read { identical(asked, options) and identical(drawn, read) }
  }

  claim before reports.ranking_table(ranked, _) {
    any read_survey(asked) returned read { identical(asked, options) and identical(ranked, read) }
  }

  claim before reports.years_table(ranked, _) {
    any read_survey(asked) returned read { identical(asked, options) and identical(ranked, read) }
  }

  // A run only succeeds if its ranking was printed.
  claim if succeeds { io.write_stdout returned _ }

  // Success, and a failure only to print, both mean that every save worked.
  claim if succeeds or fails Failure.not_printed(_) { io.Folder.save never failed }

  // Printing comes last, so its failure is never taken for a failure to save.
  claim if fails Failure.not_saved(_) { io.write_stdout never called }

  // All that's printed has been saved already, with its warnings.
  claim before io.write_stdout(printed) {
    any io.Folder.save(_, _, contents) returned _ { contents.starts_with(printed) }
  }

  given = read_survey(options)
  ranking = save_results(given, options.out.path())
  io.write_stdout(ranking) catch e { fail Failure.not_printed(e.unquoted()) }
}

// Prints the message on standard error, with any control characters escaped, and returns the code.
fn report_error(exit_code: u8, message: Str) -> u8 {
  io.report(exit_code, "pylons: {system.unquoted_line(message)}")
}

fn main() -> u8 {
  // A survey that's refused leaves the folder of results as it was.
  claim before io.Folder.save(_, _, _) { read_survey returned _ }
  claim before io.Folder.open_or_create(_) { read_survey returned _ }

  // Only one folder is ever opened, so a run's files are never split between two.
  claim io.Folder.open_or_create.calls.size <= 1

  // Saving is the only way that a file changes, so nothing is removed or renamed.
  claim never uses files except [
    io.exists,
    io.read_text,
    io.stat,
    file_details.resolve_inside_text,
    io.Folder.open_or_create,
    io.Folder.stat,
    io.Folder.read_text,
    io.Folder.list_names,
    io.Folder.lock,
    io.Folder.save,
  ]

  options = cli.read<Options>("pylons") catch e { return cli.report(e) }
  run(options) catch failure {
    return match failure {
      :bad_survey(message) => report_error(1, message)
      :not_saved(message) => report_error(3, "the results are incomplete: {message}")
      :replaced(folder) => report_error(
        3,
        "{folder} was moved, removed or replaced during the run, so the results aren't there",
      )
      :unconfirmed(message) =>
        report_error(3, "the disk didn't confirm that the ranking was saved: {message}")
      :not_printed(message) =>
        report_error(3, "the results are saved, but the ranking couldn't be printed: {message}")
    }
  }

  0
}
