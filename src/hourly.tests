import ./curve { Mark }

// A reading's time is in minutes from the start of the period.
type Timed = (Int, Rated?)

fn average(samples: [Timed], hours: Size, now: Int = 9_999) -> List<Hour> {
  period = Period { start: Moment.epoch(), hours, now: Moment.epoch() + 1m * now }
  var averager = Averager(period, Timeline.empty())
  for (minute, rated) in samples {
    averager.add(Sample { measured: Moment.epoch() + 1m * minute, rated })
  }

  averager.finish(must_report: List.filled(hours, true))
}

fn at(minute: Int, flow: Flow, mark: Mark = :within) -> Timed { (minute, Rated { flow, mark }) }

test "each reading counts for as long as it stood, up to three hours" {
  hours = average([at(-30, 100), at(15, 200, :above), at(60, 400), at(90, 600)], 6)
  expect hours.map(it => it.flow) == [175, 500, 600, 600, 300, 0]
  expect hours.map(it => it.quality.is_marked) == [true, false, false, false, false, false]
  expect hours.map(it => it.quality.has_gap) == [false, false, false, false, true, true]
}

test "a reading doesn't stand into the future" {
  expect average([at(0, 100), at(95, 100)], 2, now: 90)
    == [Hour { flow: 100 }, Hour { flow: 50, quality: Quality { has_gap: true } }]
}

test "the means match a count of each minute" (steps: [(u8, Rated?)], now: u16) {
  var samples = List<Timed>(), clock = -200
  for (gap, rated) in steps {
    clock += gap + 1
    samples.push((clock, rated))
  }

  for i, hour in average(samples, 8, now) {
    var total = 0, known = 0, beyond = 0
    for minute in i * 60..min(i * 60 + 60, Int(now)) {
      (since, some(rated)) = samples.last_where(it => it.0 <= minute) else continue
      if minute - since >= 180 { continue }
      if rated.mark is not :within { beyond += 1 }
      if rated.flow is some(flow) {
        total += flow
        known += 1
      }
    }

    expect hour.flow == total / 60
    expect hour.quality == Quality { is_marked: beyond > 0, has_gap: known < 60 }
  }
}
