fn good(flow: Flow) -> Hour { Hour { flow } }

test "orders that the dam doesn't fill all fall short in the same proportion" {
  (flow, release) = each((900, 300), (450, 300), (449, 299), (300, 200), (2, 1), (1, 0), (0, 0))
  expect leaving_dam(good(flow), Order { own: 300, total: 450 })
    == Water { release, other: flow - release }
}

test "the largest orders are shared without overflow" {
  most = units.max_flow
  expect leaving_dam(good(most), Order { own: most, total: 10_000 * most }).release == most / 10_000
}

test "orders together take all that the dam let out for them, but for the rounding, and no more" (
  orders: [u16],
  flow: u16,
) {
  total = orders.sum(own => Int(own))
  released = orders.sum(own => leaving_dam(good(flow), Order { own, total }).release)
  expect 0 <= min(Int(flow), total) - released < max(orders.size, 1)
}

test "the dam's water bears the losses, in proportion, and gains aren't the dam's" {
  due = Water { release: 300, other: 100, tributary: 200 }
  expect identify(due, 600) == due
  expect identify(due, 400) == Water { release: 150, other: 50, tributary: 200 }
  expect identify(due, 150) == Water { tributary: 150 }
  expect identify(due, 900) == Water { release: 300, other: 100, tributary: 500 }
}

test "each outlet takes the same mixture" {
  due = Water { release: 300, other: 100, tributary: 200 }
  expect divide(due, [good(60), good(0), good(540)]) == [
    Water { release: 30, other: 10, tributary: 20 },
    Water {},
    Water { release: 270, other: 90, tributary: 180 },
  ]
}

test "a mark at any outlet is on every share, since each depends on the total" {
  shares = divide(Water { release: 9 }, [
    good(5),
    Hour { flow: 4, quality: Quality { is_marked: true } },
    good(0),
  ])
  expect shares.all(share => share.quality == Quality { is_marked: true })
}

test "a gap at one outlet leaves the others measured, but not credited" {
  shares =
    divide(Water { release: 9 }, [good(5), Hour { flow: 0, quality: Quality { has_gap: true } }])
  expect shares == [Water { tributary: 5 }, Water { quality: Quality { has_gap: true } }]
}

test "an estimate at any outlet is on every share, since each depends on the total" {
  estimated = Quality { is_estimated: true }
  shares = divide(Water { release: 9 }, [good(5), Hour { flow: 0, quality: estimated }, good(4)])
  expect shares.all(share => share.quality == estimated)
}
