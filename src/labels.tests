import ./samples { Place }

fn are_apart(a: Area, b: Area) -> Bool {
  a.x + a.width / 2.0 <= b.x - b.width / 2.0
    or b.x + b.width / 2.0 <= a.x - a.width / 2.0
    or a.y + a.height / 2.0 <= b.y - b.height / 2.0
    or b.y + b.height / 2.0 <= a.y - a.height / 2.0
}

test "a dozen labels for one spot stay on the page, and clear of it, a mark and each other" (
  place: Place,
) {
  (x, y) = (F64(place.east) * 33.0, F64(place.north) * 20.0)
  spot = Area { x, y, width: 4.0, height: 4.0 }
  mark = Area { ..spot, y: y - 22.0 }
  area = Area { x, y, width: 90.0, height: 14.0 }
  placed = spread(List.filled(12, Request { area }), [mark], 660.0, 400.0)
  expect placed.size == 12
  for index, label in placed {
    expect 45.0 <= label.x <= 615.0 and 7.0 <= label.y <= 393.0
    expect (placed[..index] + [spot, mark]).all(other => are_apart(label, other))
  }
}

test "a label with nothing in its way is just above its spot" {
  area = Area { x: 300.0, y: 200.0, width: 90.0, height: 14.0 }
  [label] = spread([Request { area }], [], 660.0, 400.0) else panic("expected one label")
  expect label.x == 300.0 and 170.0 < label.y < 190.0
}

test "no label lies over another's pointer" {
  wanted = [200.0, 205.0, 210.0].map(y => Area { x: 300.0, y, width: 90.0, height: 14.0 })
  placed = spread(wanted.map(area => Request { area }), [], 660.0, 400.0)
  for index, label in placed {
    for step in 0..100 {
      share = F64(step) / 100.0
      x = label.x + share * (wanted[index].x - label.x)
      y = label.y + share * (wanted[index].y - label.y)
      dot = Area { x, y, width: 0.0, height: 0.0 }
      expect placed.all(other => other == label or are_apart(other, dot))
    }
  }
}
