fn listed(parts: [Part]) -> List<Text> {
  lay_out(parts).facets.map(facet => "{facet.name} {facet.area}")
}

test "a slope's area allows for its pitch" {
  // A rise of 9 in 12 makes a slope a quarter longer than the ground under it.
  expect listed([Part { name: "Barn", width: 40, depth: 24, pitch: 9, strips: 2 }])
    == ["Barn front 1 300", "Barn front 2 300", "Barn back 1 300", "Barn back 2 300"]
}

test "a turned hip roof has its triangles at the front and back" {
  expect listed([
    Part { name: "Hut", shape: :hip, width: 20, depth: 30, pitch: 0, is_turned: true },
  ]) == ["Hut right 200", "Hut left 200", "Hut back 100", "Hut front 100"]
}

test "a hip roof that's deeper than it's wide has its long slopes at the sides, turned or not" {
  expect listed([Part { name: "Hut", shape: :hip, width: 24, depth: 60, pitch: 9 }])
    == ["Hut front 180", "Hut back 180", "Hut left 720", "Hut right 720"]
}

test "each part stands on its own side of the house" {
  house = Part { name: "House", shape: :shed, width: 40, depth: 20 }
  wings = Side.all.map(side => Part { name: "Wing", shape: :shed, width: 10, depth: 6, side })
  layout = lay_out([house] + wings)
  expect layout.facets.map(facet => (facet.center().x, facet.center().y))
    == [(20.0, 10.0), (20.0, 23.0), (20.0, -3.0), (-5.0, 10.0), (45.0, 10.0)]
  expect layout.bounds == Bounds { left: -10.0, top: -6.0, right: 50.0, bottom: 26.0 }
}

test "a porch stands against the house, though the garage is deeper" {
  house = Part { name: "House", shape: :shed, width: 40, depth: 20 }
  layout = lay_out([house, Part { ..house, depth: 30 }, Part { ..house, depth: 6, side: :front }])
  expect layout.facets[2].center() == Point { x: 20.0, y: 23.0 }
}

test "the sections of any part add up to its footprint" (part: Part) {
  facets = lay_out([part]).facets
  covered = facets.sum(facet => signed_area(facet.outline).abs())
  expect (covered - F64(part.width * part.depth)).abs() < 0.001
}

// With one pitch all round, the roof's height follows from how far it is to the nearest eave.
test "every corner of a hip's section is as near its own eave as any other" (part: Part) {
  for facet in lay_out([Part { ..part, shape: :hip }]).facets {
    for corner in facet.outline {
      own = feet_to_eave(corner, facet.faces, part)
      expect Side.all.filter(side => feet_to_eave(corner, side, part) < own - 0.001) == []
    }
  }
}

fn feet_to_eave(point: Point, side: Side, part: Part) -> F64 {
  match side {
    :front => F64(part.depth) - point.y
    :back => point.y
    :left => point.x
    :right => F64(part.width) - point.x
  }
}

expect [0, 25, 26, 27, 702].map(index => letter(index)) == ["A", "Z", "AA", "AB", "AAA"]
