fn good(flows: [Flow]) -> List<Hour> { flows.map(flow => Hour { flow }) }

fn alone(flows: [Flow]) -> List<Order> { flows.map(own => Order { own, total: own }) }

fn plain_reach(delay: units.Delay, spread: Spread, foot: [Flow]) -> Stretch {
  Stretch { travel: Travel { delay, spread }, tributaries: [], offtakes: [], foot: good(foot) }
}

fn follow(release: [Flow], stretches: [Stretch]) -> List<Passage> {
  follow_release(good(release), alone(release), stretches).passages
}

test "water is delayed, and spread evenly to the last unit" {
  var due = List<Water>()
  carry(
    edit due,
    [Water { release: 10 }, Water { release: 30, quality: Quality { is_marked: true } }],
    Travel { delay: 2, spread: 3 },
  )

  expect due.map(it => it.release) == [0, 0, 3, 13, 14, 10]
  expect due.map(it => it.quality.is_marked) == [false, false, false, true, true, true]
  expect due.all(it => not it.quality.has_gap)
}

test "a trickle is spread as evenly as a flood, and a gap as widely as the water" {
  leaving = spread_out(
    [Water { release: 2, tributary: 1 }, Water { quality: Quality { has_gap: true } }],
    6,
  )
  expect leaving.map(it => it.release) == [0, 0, 1, 0, 0, 1, 0]
  expect leaving.map(it => it.tributary) == [1, 1, 1, 1, 1, 1, 0]
  expect leaving.count(it => it.quality.has_gap) == 6 and leaving[0].quality == Quality {}
}

test "flow that comes before or after the release could have isn't credited to it" {
  passage = follow([60, 0, 0, 0, 0], [plain_reach(1, 2, [99, 20, 30, 99, 99])])[0]
  expect passage.passed.volume == 50 and passage.lost == 10
}

test "what isn't due yet is travelling, and what was due in a gap is unverified" {
  var reach = plain_reach(1, 4, [0, 20, 20])
  reach.foot[2].quality.has_gap = true
  expect follow([80, 0, 0], [reach]) == [
    Passage {
      offtakes: [],
      passed: Credit { volume: 20 },
      lost: 0,
      unverified: 20,
      travelling: 40,
    },
  ]
}

test "a tributary can't make up for the release's losses, in its own reach or the next" {
  var upper = plain_reach(0, 1, [0, 580])
  upper.tributaries.push(Tributary {
    travel: Travel { delay: 1, spread: 1 },
    hours: good([500, 0]),
  })

  passages = follow([0, 100], [upper, plain_reach(0, 1, [0, 550])])
  expect passages.map(it => (it.passed.volume, it.lost)) == [(80, 20), (50, 30)]
}

// The flows in one hour, at the dam and at the feet of two reaches, and how far a tributary rises.
data Readings { dam: u8, ordered: u8, upper: u8, lower: u8, rise: u8 }

test "a tributary that rises and runs through the river changes no reach's account" (
  hours: [Readings],
  delay: u8,
) {
  lag = Int(delay % 3)
  dam = good(hours.map(it => Flow(it.dam)))
  ordered = alone(hours.map(it => Flow(it.ordered)))
  var upper = plain_reach(1, 2, hours.map(it => Flow(it.upper)))
  var lower = plain_reach(lag, 1, hours.map(it => Flow(it.lower)))
  before = follow_release(dam, ordered, [upper, lower])

  rise = good(hours.map(it => Flow(it.rise)))
  upper.tributaries.push(Tributary { travel: Travel { delay: 0, spread: 1 }, hours: rise })
  for i, hour in hours {
    upper.foot[i].flow += hour.rise
    if i + lag < hours.size { lower.foot[i + lag].flow += hour.rise }
  }

  after = follow_release(dam, ordered, [upper, lower])
  expect after.released == before.released and after.passages == before.passages
}

test "an estimate travels as a mark does, through a tributary, a spread and the reach below" {
  var upper = plain_reach(0, 1, [70, 70, 70, 70])
  upper.tributaries.push(Tributary {
    travel: Travel { delay: 1, spread: 1 },
    hours: good([10, 10, 10, 10]),
  })

  upper.tributaries[0].hours[0].quality.is_estimated = true
  upper.foot[1].quality.is_marked = true
  upper.foot[3].quality.is_marked = true

  passages = follow([60, 60, 60, 60], [upper, plain_reach(0, 2, [70, 70, 70, 70])])
  expect passages.map(it => it.passed) == [
    Credit { volume: 240, marked: 120, estimated: 60 },
    Credit { volume: 210, marked: 180, estimated: 120 },
  ]
}

test "water that passes a gauge unverified leaves losses unverified, as far down as any of it goes" {
  (passing_first, passing_second, unverified) =
    each((1, 60, [0, 0, 30]), (0, 60, [0, 0, 0]), (1, 0, [0, 0, 0]))
  var first = plain_reach(0, 1, [passing_first, 60, 0, 0])
  first.offtakes.push(good([0, 0, 0, 0]))
  first.offtakes[0][0].quality.has_gap = true
  second = plain_reach(0, 1, [passing_second, 60, 0, 0])

  // The third reach mixes each hour with the next, and loses it all.
  passages = follow([0, 60, 0, 0], [first, second, plain_reach(0, 2, [0, 0, 0, 0])])
  expect passages.map(it => it.unverified) == unverified
  expect passages[2].lost == 60 - unverified[2]
}
