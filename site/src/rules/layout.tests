fn ids(from: Int, count: Int) -> List<DogId> { List.filled_by(count, i => DogId(from + i)) }

fn distance(a: Point, b: Point) -> F64 { (a.x - b.x).hypot(a.y - b.y) }

fn expect_room_for(layout: Layout, count: Int) {
  expect layout.spots.size == count
  for id, spot in layout.spots {
    expect 0.0 < layout.percent(id).x < 100.0 and 0.0 < layout.percent(id).y < 100.0
    expect layout.spots.all((other, place) => other == id or distance(spot, place) >= 1.0)
  }
}

test "every dog has a cell to itself, and the near ones are nearer" {
  near = ids(1, each(0, 1, 2, 9, 10, 40))
  far = ids(100, each(0, 1, 16, 17, 90))
  layout = around(DogId(0), near, far)
  expect_room_for(layout, 1 + near.size + far.size)

  middle = layout.spots[DogId(0)]
  for a in near {
    expect far.all(b => distance(middle, layout.spots[a]) < distance(middle, layout.spots[b]))
  }
}

test "every dog has a cell to itself in the overview" {
  count = each(0, 1, 2, 20, 21, 120)
  expect_room_for(overview(ids(0, count)), count)
}
