// pylons SURVEY OUT
//
// Reads the clerk's files from one folder, saves the results in another, and prints the ranking.
// Only this module uses files.
import cli
import io
import system
import ./ground_file
import ./input { Mistake }
import ./maps
import ./outlooks
import ./reports
import ./slips
import ./survey { DoubtfulRows, Survey }
import ./views { Land }
import ./works { Year }

type EyeHeight = F64 where 0.01 <= it <= 1000.0, "must be from 0.01 to 1000 meters"
type Depth = F64 where 0.0 <= it <= 10_000.0, "must be from 0 to 10000 meters"

// Maps who will see the pylons of each route, and ranks the routes by their effect on homes.
data Options {
  // the folder with ground.asc, woods.csv, homes.csv, pylons.csv and any works.csv
  survey: cli.File,
  out: cli.File,              // the folder for the maps and lists
  eye: EyeHeight = 1.6,       // how high eyes are above the ground
  see_through: Depth = 50.0,  // how much bare wood one can see through
  year: Year = 0,             // how many years the trees of works.csv have grown
}

Options is cli.Cli {
  survey as "SURVEY",
  out as "OUT",
  eye as "--eye METERS",
  see_through as "--see-through METERS",
  year as "--year Y"
}

// Each case holds the message for the user.
type Failure = bad_survey(Text) | not_saved(Text) | unconfirmed(Text) | not_printed(Text)

fn read_file<T: Owned>(folder: Path, name: Str, parse: fn(Str) -> T fails Mistake) -> T {
  text = io.read_text("{folder}/{name}") catch e { fail Failure.bad_survey(e.unquoted()) }
  parse(text) catch mistake { fail Failure.bad_survey("{name}: {mistake}") }
}

fn read_survey(options: Options) -> Survey {
  // The maps and the homes are given the same eye height, and it's the one that was asked for.
  claim if succeeds {
    identical(result.eye_height, options.eye)
      and identical(result.land.see_through, options.see_through)
      and result.year == options.year
  }

  claim before survey.read_homes(_, _, usual_eye_height) {
    identical(usual_eye_height, options.eye)
  }

  folder = options.survey.path()
  ground = read_file(folder, "ground.asc", text => ground_file.read(text))
  (woods, in_woods) = read_file(folder, "woods.csv", text => survey.read_woods(text, ground))
  (homes, doubtful_headings, in_homes) =
    read_file(folder, "homes.csv", text => survey.read_homes(text, ground, options.eye))
  (bare_routes, in_pylons) =
    read_file(folder, "pylons.csv", text => survey.read_routes(text, ground))

  // A link that leads nowhere is there, though reading it would say that it's missing.
  is_there = io.exists("{folder}/works.csv") catch e { fail Failure.bad_survey(e.unquoted()) }
  (routes, in_works) = if is_there {
    read_file(folder, "works.csv", text => survey.read_works(text, ground, bare_routes))
  } else {
    (bare_routes, [])
  }

  land = Land { ground, woods, see_through: options.see_through }
  doubtful_rows = DoubtfulRows {
    woods: in_woods,
    homes: in_homes,
    pylons: in_pylons,
    works: in_works,
  }

  Survey {
    land,
    homes,
    routes,
    eye_height: options.eye,
    doubtful_rows,
    doubtful_headings,
    year: options.year,
  }
}

// Returns the names of the folder's other maps. One that's left from before a route was renamed,
// renumbered or withdrawn could pass for a current one.
fn save_maps(given: Survey, folder: Path) -> List<Text> {
  claim if succeeds { io.save never failed }

  var drawn = Set<Text>()
  maps.draw_all(given, picture => {
    io.save("{folder}/{picture.file_name}", picture.svg)
    _ = drawn.add(picture.file_name)
  })

  io.list_names(folder).filter(name => name.ends_with(".svg") and not drawn.has(name))
}

const unfinished_notice =
  "These results are incomplete, and may be mixed with earlier ones. Run pylons again.\n"

// A save can fail after its file is in place. So the results are only known to be incomplete if the
// notice is still there.
fn save_ranking(folder: Path, text: Str) {
  io.save("{folder}/ranking.txt", text) catch e {
    left = io.read_text("{folder}/ranking.txt") catch _ { fail Failure.unconfirmed(e.unquoted()) }
    if left == unfinished_notice { fail e }
    fail Failure.unconfirmed(e.unquoted())
  }
}

// The ranking is withdrawn first and saved last. So however a run ends, a folder that has a ranking
// has the maps and lists that go with it, and the ranking names any other maps.
fn save_results(given: Survey, folder: Path) {
  // Success, and a failure only to print, both mean that every save worked.
  claim if succeeds or fails Failure.not_printed(_) { io.save never failed }

  io.make_folders(folder)
  _lock = io.lock("{folder}/")
  io.save("{folder}/ranking.txt", unfinished_notice)
  leftovers = save_maps(given, folder)
  for name in leftovers {
    Log.line("pylons: {name} is left from before, and isn't part of these results")
  }

  lists = given.routes.map(route => outlooks.of_route(given, route, given.year))
  ranking = reports.ranking_table(given, lists)
    + reports.years_table(given, lists)
    + reports.warnings_notice(slips.warnings(given))
  io.save("{folder}/counts.csv", reports.counts_sheet(given, lists))
  io.save("{folder}/sightings.csv", reports.sightings_sheet(given, lists))
  save_ranking(folder, ranking + reports.leftovers_notice(leftovers))
  io.write_stdout(ranking) catch e { fail Failure.not_printed(e.unquoted()) }
}

fn run(options: Options) {
  // The maps and the ranking are made from the survey as it was read.
  claim before maps.draw_all(drawn, _) {
    any read_survey(asked) returned read { identical(asked, options) and identical(drawn, read) }
  }

  claim before reports.ranking_table(ranked, _) {
    any read_survey(asked) returned read { identical(asked, options) and identical(ranked, read) }
  }

  claim before reports.years_table(ranked, _) {
    any read_survey(asked) returned read { identical(asked, options) and identical(ranked, read) }
  }

  // A run only succeeds if its ranking was printed.
  claim if succeeds { io.write_stdout returned _ }

  // Printing comes last, so its failure is never taken for a failure to save.
  claim if fails Failure.not_saved(_) { io.write_stdout never called }

  // All that's printed has been saved already, with its warnings.
  claim before io.write_stdout(printed) {
    any io.save(_, contents) returned _ { contents.starts_with(printed) }
  }

  given = read_survey(options)
  save_results(given, options.out.path()) catch io.Error(e) { fail Failure.not_saved(e.unquoted()) }
}

// Prints the message on standard error, with any control characters escaped, and returns the code.
fn report_error(exit_code: u8, message: Str) -> u8 {
  io.report(exit_code, "pylons: {system.unquoted_line(message)}")
}

fn main() -> u8 {
  // A survey that's refused leaves the folder of results as it was.
  claim before io.save(_, _, _) { read_survey returned _ }
  claim before io.make_folders(_, _) { read_survey returned _ }

  // Saving is the only way that a file changes, so nothing is removed or renamed.
  claim never uses files except [
    io.exists,
    io.read_text,
    io.list_names,
    io.make_folders,
    io.lock,
    io.save,
  ]

  options = cli.read<Options>("pylons") catch e { return cli.report(e) }
  run(options) catch failure {
    return match failure {
      :bad_survey(message) => report_error(1, message)
      :not_saved(message) => report_error(3, "the results are incomplete: {message}")
      :unconfirmed(message) =>
        report_error(3, "the disk didn't confirm that the ranking was saved: {message}")
      :not_printed(message) =>
        report_error(3, "the results are saved, but the ranking couldn't be printed: {message}")
    }
  }

  0
}
