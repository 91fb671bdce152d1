// The felling and planting that are offered with a route, and what they make of the land.
import ./plots { Plot }
import ./woods { Changes, Kind, Wood }

// In year 0 the line is built, the felling is done and the planting is new.
pub type Year = Int where 0 <= it <= 100, "must be from 0 to 100"

// `height` and `mature` are in meters, and `growth` in meters a year.
pub data Planting { kind: Kind, height: F64, growth: F64, mature: F64 }

fn Planting.height_in(self, year: Year) -> F64 { min(@height + @growth * F64(year), @mature) }

pub type Job = felling | planting(Planting)

// `line` is its line in works.csv.
pub data Work { name: Text, plot: Plot, job: Job, line: Int = 0 }

pub fn changes_in(works: [Work], year: Year) -> Changes {
  var changes = Changes {}
  for Work { name, plot, job, line } in works {
    match job {
      :felling => changes.felled.push(plot)
      :planting(trees) => changes.planted.push(Wood {
        name,
        line,
        kind: trees.kind,
        height: trees.height_in(year),
        plot,
      })
    }
  }

  changes
}
