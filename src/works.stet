// The felling and planting that are offered with a route, and what they make of the land.
import ./plots { Plot }
import ./woods { Changes, Cut, Kind, Wood }

// In year 0 the line is built, the felling is done and the planting is new.
pub type Year = Int where 0 <= it <= 100, "must be from 0 to 100"

// `height` and `mature` are in meters, and `growth` in meters a year.
pub data Planting { kind: Kind, height: F64, growth: F64, mature: F64 }

fn Planting.height_in(self, year: Year) -> F64 { min(@height + @growth * F64(year), @mature) }

pub proof fn planting_never_shrinks(trees: Planting, earlier: Year, later: Year) {
  require 0.01 <= trees.height <= trees.mature <= 1000.0, 0.0 <= trees.growth <= 10.0
  require earlier <= later

  claim trees.height <= trees.height_in(earlier) <= trees.height_in(later) <= trees.mature
}

// How felled trees grow back from nothing, in the same units as planting.
pub data Regrowth { growth: F64, mature: F64 }

fn Regrowth.height_in(self, year: Year) -> F64 { min(@growth * F64(year), @mature) }

pub proof fn regrowth_never_shrinks(trees: Regrowth, earlier: Year, later: Year) {
  require 0.01 <= trees.mature <= 1000.0, 0.0 <= trees.growth <= 10.0, earlier <= later

  claim 0.0 <= trees.height_in(earlier) <= trees.height_in(later) <= trees.mature
}

// Trees that are felled with no regrowth are gone for good.
pub type Job = felling(Regrowth?) | planting(Planting)

// `line` is its line in works.csv.
pub data Work { name: Text, plot: Plot, job: Job, line: Int = 0 }

pub fn Work.grows_back(self) -> Bool { @job is :felling(some(trees)) and trees.growth > 0.0 }

spec fn is_left_by(cut: Cut, work: Work, year: Year) -> Bool {
  work.job is :felling(regrowth) and identical(cut.plot, work.plot) and match regrowth {
    none => cut.regrown == 0.0
    some(trees) => identical(cut.regrown, min(trees.growth * F64(year), trees.mature))
  }
}

spec fn has_grown_from(wood: Wood, work: Work, year: Year) -> Bool {
  work.job is :planting(trees)
    and identical(wood.plot, work.plot)
    and wood.kind == trees.kind
    and identical(wood.height, min(trees.height + trees.growth * F64(year), trees.mature))
}

pub fn changes_in(works: [Work], year: Year) -> Changes {
  // Just the fellings' ground is cleared, and each has grown back as far as it does by that year.
  claim every work in works {
    work.job is not :felling(_) or any cut in result.felled { is_left_by(cut, work, year) }
  }

  claim every cut in result.felled {
    any work in works { is_left_by(cut, work, year) }
  }

  // Just the planting is added, each of its own kind and as tall as it is in that year.
  claim every work in works {
    work.job is :felling(_) or any wood in result.planted { has_grown_from(wood, work, year) }
  }

  claim every wood in result.planted {
    any work in works { has_grown_from(wood, work, year) }
  }

  claim if works.is_empty() { result.felled.is_empty() and result.planted.is_empty() }

  var changes = Changes {}
  for Work { name, plot, job, line } in works {
    match job {
      :felling(regrowth) =>
        changes.felled.push(Cut { plot, regrown: regrowth?.height_in(year) else 0.0 })
      :planting(trees) => changes.planted.push(Wood {
        name,
        line,
        kind: trees.kind,
        height: trees.height_in(year),
        plot,
      })
    }
  }

  changes
}

// In year 0 every felling leaves nothing, just as one that's for good does.
pub proof fn nothing_has_grown_back_in_year_0(works: [Work]) {
  require every work in works {
    if work.job is :felling(some(trees)) { 0.0 <= trees.growth <= 10.0 and 0.01 <= trees.mature }
  }

  claim every cut in changes_in(works, 0).felled { cut.regrown == 0.0 }
}
