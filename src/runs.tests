// Enters a survey, runs the command on it and reads what it saved, for the tests of the whole
// command.
import csv
import server/scenarios { CommandResult, run_command, write_file }

// The text of each file that the clerk enters. With no `works`, there's no works.csv.
pub data Entries { ground: Text, woods: Text, homes: Text, pylons: Text, works: Text? = none }

// Puts the files in the folder "in".
pub fn Entries.write(self) {
  write_file("in/ground.asc", @ground)
  write_file("in/woods.csv", @woods)
  write_file("in/homes.csv", @homes)
  write_file("in/pylons.csv", @pylons)
  if @works is some(works) { write_file("in/works.csv", works) }
}

// Runs the survey into the folder "out", expects that to succeed, and returns what it printed.
pub fn Entries.run(self, options: Str = "") -> Text {
  @write()
  result = run_command("in out {options}")
  expect result == CommandResult { stdout: saved("ranking.txt") }
  result.stdout
}

pub const woods_headings = "wood,kind,height,outline"
pub const pylons_headings = "route,pylon,east,north,height"
pub const works_headings = "route,work,kind,height,growth,mature,outline"

pub fn woods_csv(rows: [Str]) -> Text { "{woods_headings}\n{rows.join("\n")}" }
pub fn pylons_csv(rows: [Str]) -> Text { "{pylons_headings}\n{rows.join("\n")}" }
pub fn works_csv(rows: [Str]) -> Text { "{works_headings}\n{rows.join("\n")}" }

// A plain, with a narrow deciduous belt halfway between the Farm and the Vale route. The Hill route
// is beyond the Lodge, behind a fir wood.
pub const plain = Entries {
  ground: "ncols 4\nnrows 2\nxllcorner 0\nyllcorner 0\ncellsize 500\n0 0 0 0\n0 0 0 0\n",
  woods: woods_csv([
    "Belt,deciduous,12,500 0; 510 0; 510 1000; 500 1000",
    "Firs,evergreen,30,1500 0; 1600 0; 1600 1000; 1500 1000",
  ]),
  homes: "home,east,north,eye\nFarm,0,500,2\nLodge,1400,500,\n",
  pylons: pylons_csv(["Vale,V1,1000,500,20", "Vale,V2,1000,500,50", "Hill,H1,2000,500,50"]),
}

// A low hill with no woods, and two homes between two routes.
pub const hill = Entries {
  ground: "ncols 4\nnrows 3\nxllcorner 0\nyllcorner 0\ncellsize 250\n"
    + "10 12 14 12\n10 11 12 11\n9 10 10 9\n",
  woods: woods_csv([]),
  homes: "home,east,north,eye\nFarm,100,400,\nLodge,800,350,4.5\n",
  pylons: pylons_csv([
    "North,N1,200,700,40",
    "North,N2,700,700,40",
    "South,S1,200,100,40",
    "South,S2,700,100,40",
  ]),
}

// A level strip that's a kilometer long, with a home at one end and twin routes at the other.
pub const strip = Entries {
  ground: "ncols 10\nnrows 3\nxllcorner 0\nyllcorner 0\ncellsize 100\n"
    + "0 0 0 0 0 0 0 0 0 0\n".repeat(3),
  woods: woods_csv([]),
  homes: "home,east,north,eye\nFarm,100,150,\n",
  pylons: pylons_csv(["East,E1,900,150,50", "West,W1,900,150,50"]),
  works: works_csv([]),
}

pub fn saved(name: Str) -> Text {
  scenarios.read_file("out/{name}") else panic("{name} wasn't saved")
}

// Returns a sheet's rows without the quotes that some of their cells need.
pub fn saved_rows(name: Str) -> List<Text> {
  expect saved(name).starts_with("\u{feff}")
  csv.rows(saved(name), ',').map(row => row.join(","))
}

// Returns a sheet's rows, without the headings.
pub fn saved_cells(name: Str) -> List<List<Text>> { csv.rows(saved(name), ',')[1..] }

// All that a run on the plain saves.
pub const result_names: List<Text> = [
  "1-vale-count.svg", "1-vale-each-summer.svg", "1-vale-each-winter.svg", "2-hill-count.svg",
  "2-hill-each-summer.svg", "2-hill-each-winter.svg", "1-vale-vs-2-hill.svg", "counts.csv",
  "sightings.csv", "ranking.txt",
]

pub fn saved_results() -> List<Text> { result_names.map(name => saved(name)) }
