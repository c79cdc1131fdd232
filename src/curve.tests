fn sample() -> Curve {
  Curve {
    points: [
      Point { height: 500, flow: 10_000 },
      Point { height: 1_000, flow: 110_000 },
      Point { height: 2_000, flow: 1_110_000 },
    ],
  }
}

test "a height is read off the line between its neighbours, and marked if it has only one" {
  (height, flow, mark) = each(
    (0, 0, Mark.below),
    (499, 9_800, Mark.below),
    (500, 10_000, Mark.within),
    (750, 60_000, Mark.within),
    (1_000, 110_000, Mark.within),
    (1_001, 111_000, Mark.within),
    (2_000, 1_110_000, Mark.within),
    (2_001, 1_111_000, Mark.above),
  )
  expect sample().rate(height) == Rated { flow, mark }
}

test "a height that would give an impossible flow gives none" {
  steep = Curve {
    points: [Point { height: 0, flow: 0 }, Point { height: 1, flow: units.max_flow }],
  }

  expect steep.rate(units.max_height) == Rated { flow: none, mark: :above }
  expect steep.rate(units.min_height) == Rated { flow: 0, mark: :below }
}

test "a higher river never has less flow" (steps: [(u8, u16)], height: u16, rise: u8) {
  var points: List<Point> = [Point { height: 100, flow: 50 }, Point { height: 200, flow: 60 }]
  for (higher, more) in steps {
    top = points[points.size - 1]
    points.push(Point { height: top.height + higher + 1, flow: top.flow + more + 1 })
  }

  curve = Curve { points }
  for point in points {
    expect curve.rate(point.height) == Rated { flow: point.flow, mark: :within }
  }

  expect curve.rate(height).flow is some(low)
    and curve.rate(Int(height) + rise).flow is some(high)
    and low <= high
}

test "a flow leads back to its height" {
  flows = [0, 9_999, 10_000, 60_000, 110_000, 1_110_000, 1_110_001, 2_110_000]
  expect flows.map(flow => sample().height_for(flow))
    == [450, 499, 500, 750, 1_000, 2_000, 2_000, 3_000]
}
