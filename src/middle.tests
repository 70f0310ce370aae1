// The weights are those of a face that's all at one depth, from (0, 0) to (400, 0) and (0, 400).
fn outline_of(points: [(i16, i16)]) -> List<ScreenCorner> {
  points.map(((x, y)) => {
    ScreenCorner(Point { x, y }, [(400 - x - y) * 1000, x * 1000, y * 1000])
  })
}

test "the middle stays where it is as a corner is split, or added on an edge" {
  outlines: List<List<(i16, i16)>> = [
    [(0, 0), (400, 0), (0, 400)],
    [(0, 0), (400, 0), (400, 0), (0, 400)],
    [(0, 0), (399, 0), (399, 1), (0, 400)],
    [(0, 0), (30, 0), (400, 0), (0, 400)],
    [(0, 0), (400, 0), (300, 100), (0, 400)],
  ]

  middle = middle_of(outline_of(outlines[each(0..5)]))
  expect middle.point == Point { x: 150, y: 150 }
  expect (middle.interpolate([0, 400, 0]), middle.interpolate([0, 0, 400])) == (150, 150)
}

test "corners that are all at one point are their own middle" {
  expect middle_of(outline_of([(7, 9); 4])).point == Point { x: 7, y: 9 }
}
