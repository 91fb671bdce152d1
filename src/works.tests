import ./samples { Copse, Countryside, Place, Step, Tower }
import ./views { Land, Season }

fn grown(growth: F64, year: Year) -> F64 {
  Planting { kind: :evergreen, height: 1.5, growth, mature: 9.0 }.height_in(year)
}

test "planting grows steadily until it's mature" {
  expect [0, 14, 15, 16].map(year => grown(0.5, year)) == [1.5, 8.5, 9.0, 9.0]
  expect grown(0.0, 100) == 1.5 and grown(10.0, 100) == 9.0
}

test "felled trees grow back steadily from nothing, until they're mature" {
  trees = Regrowth { growth: 0.5, mature: 9.0 }
  expect [0, 1, 17, 18, 19].map(year => trees.height_in(year)) == [0.0, 0.5, 8.5, 9.0, 9.0]
}

test "a later year never shows anyone more" (
  countryside: Countryside,
  felled: Copse,
  coppiced: [(Copse, Step); 3],
  planted: [(Copse, Step); 3],
  from: Place,
  tower: Tower,
) {
  var offered: List<Work> = [Work { name: "", plot: felled.wood().plot, job: :felling(none) }]
  for (copse, eighths) in coppiced {
    regrowth = Regrowth { growth: F64(eighths) / 8.0, mature: copse.wood().height }
    offered.push(samples.felling(copse.wood().plot.outline, regrowth))
  }

  for (copse, eighths) in planted {
    wood = copse.wood()
    trees = Planting {
      kind: wood.kind,
      height: 0.5,
      growth: F64(eighths) / 8.0,
      mature: wood.height,
    }

    offered.push(Work { name: "", plot: wood.plot, job: :planting(trees) })
  }

  seen = List.filled_by(101, year => {
    Land { ..countryside.land(), changes: changes_in(offered, year) }.view(
      from.observer(),
      tower.pylon(),
    )
  })

  for season in Season.all { expect seen.map(view => -view.shown_in(season)).is_sorted() }
}
