// The felling and planting that are offered with a route, and what they make of the land.
import ./plots { Plot }
import ./woods { Changes, Cut, Kind, Wood }

// In year 0 the line is built, the felling is done and the planting is new.
pub type Year = Int where 0 <= it <= 100, "must be from 0 to 100"

// `height` and `mature` are in meters, and `growth` in meters a year.
pub data Planting { kind: Kind, height: F64, growth: F64, mature: F64 }

fn Planting.height_in(self, year: Year) -> F64 { min(@height + @growth * F64(year), @mature) }

pub proof fn planting_never_shrinks(trees: Planting, earlier: Year, later: Year) {
  require 0.01 <= trees.height <= trees.mature <= 1000.0, 0.0 <= trees.growth <= 10.0
  require earlier <= later

  claim trees.height <= trees.height_in(earlier) <= trees.height_in(later) <= trees.mature
}

pub type Job = felling | planting(Planting)

// `line` is its line in works.csv.
pub data Work { name: Text, plot: Plot, job: Job, line: Int = 0 }

spec fn has_grown_from(wood: Wood, work: Work, year: Year) -> Bool {
  work.job is :planting(trees)
    and identical(wood.plot, work.plot)
    and wood.kind == trees.kind
    and identical(wood.height, min(trees.height + trees.growth * F64(year), trees.mature))
}

pub fn changes_in(works: [Work], year: Year) -> Changes {
  // Just the fellings' ground is cleared, whatever the year.
  claim every work in works {
    work.job is not :felling or any cut in result.felled { identical(cut.plot, work.plot) }
  }

  claim every cut in result.felled {
    any work in works { work.job is :felling and identical(cut.plot, work.plot) }
  }

  // Just the planting is added, each of its own kind and as tall as it is in that year.
  claim every work in works {
    work.job is :felling or any wood in result.planted { has_grown_from(wood, work, year) }
  }

  claim every wood in result.planted {
    any work in works { has_grown_from(wood, work, year) }
  }

  claim if works.is_empty() { result.felled.is_empty() and result.planted.is_empty() }

  var changes = Changes {}
  for Work { name, plot, job, line } in works {
    match job {
      :felling => changes.felled.push(Cut { plot })
      :planting(trees) => changes.planted.push(Wood {
        name,
        line,
        kind: trees.kind,
        height: trees.height_in(year),
        plot,
      })
    }
  }

  changes
}
