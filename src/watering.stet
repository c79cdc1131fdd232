// Decides on which days a wetland had enough flow, and finds the longest spell of them.
import ./hourly { Hour, Quality }
import ./units { Flow }

pub type Verdict =
  | enough   // The flow on record is enough, even if the gaps in it were dry.
  | short    // The whole day is on record, and it isn't enough.
  | unknown  // It would depend on the gaps.

pub data Day { mean_flow: Flow, quality: Quality, verdict: Verdict }

pub fn judge_day(hours: [Hour], need: Flow) -> Day {
  require hours.size == 24
  claim is_judged(result, hours, need)

  // **Enough flow.** That's a day's worth of the need, from the water that was measured.
  claim (result.verdict is :enough) == (hours.sum(hour => hour.flow) >= 24 * need)

  // A silent gauge isn't taken for a dry wetland.
  claim if result.verdict is :short {
    every hour in hours { not hour.quality.has_gap }
  }

  mean_flow = hours.sum(hour => hour.flow) / 24
  quality = Quality {
    is_marked: hours.any(hour => hour.quality.is_marked),
    has_gap: hours.any(hour => hour.quality.has_gap),
  }

  verdict: Verdict = if mean_flow >= need {
    :enough
  } else if quality.has_gap {
    :unknown
  } else {
    :short
  }

  Day { mean_flow, quality, verdict }
}

// Each day has enough exactly when its own 24 hours do, and has their marks and gaps.
pub spec fn are_judged(days: [Day], hours: [Hour], need: Flow) -> Bool {
  hours.size == 24 * days.size
    and every i, day in days { is_judged(day, hours[24 * i..24 * i + 24], need) }
}

spec fn is_judged(day: Day, hours: [Hour], need: Flow) -> Bool {
  has_gap = any hour in hours { hour.quality.has_gap }
  has_mark = any hour in hours { hour.quality.is_marked }
  has_enough = hours.sum(hour => hour.flow) >= 24 * need

  day.mean_flow == hours.sum(hour => hour.flow) / 24
    and (day.verdict is :enough) == has_enough
    and (day.verdict is :unknown) == (has_gap and not has_enough)
    and day.quality == Quality { is_marked: has_mark, has_gap }
}

pub fn judge_days(hours: [Hour], need: Flow) -> List<Day> {
  require hours.size % 24 == 0
  claim are_judged(result, hours, need)

  List.filled_by(hours.size / 24, day => judge_day(hours[24 * day..24 * day + 24], need))
}

// A wetland's days, judged from its readings alone and again with its estimates. Only the first
// says what a day's verdict is.
pub data Watering { measured: List<Day>, with_estimates: List<Day> }

// `first` is a position in a list of days. A marked day has a value from beyond a curve.
pub data Spell { first: Size = 0, days: Size = 0, marked_days: Size = 0 }

// The longest spell that readings show, and how long the longest would be with estimates.
pub data Spells { measured: Spell = Spell {}, days_with_estimates: Size = 0 }

pub fn Watering.spells(self) -> Spells {
  claim are_longest(result, self)

  Spells {
    measured: longest_spell(@measured),
    days_with_estimates: longest_spell(@with_estimates).days,
  }
}

pub spec fn are_longest(spells: Spells, watering: Watering) -> Bool {
  is_longest(spells.measured, watering.measured) and any spell: Spell {
    is_longest(spell, watering.with_estimates) and spell.days == spells.days_with_estimates
  }
}

// Returns the earliest of the longest runs of days with enough flow.
fn longest_spell(days: [Day]) -> Spell {
  // **Spells.** Every day of the spell had enough, and there's no longer run. It counts its marks.
  claim is_longest(result, days)

  var best = Spell {}, first = 0
  for i, day in days {
    // The current run began at `first`.
    invariant 0 <= first <= i and all_enough(days, first, i)
    invariant first == 0 or days[first - 1].verdict is not :enough

    if day.verdict is not :enough {
      first = i + 1
    } else if i + 1 - first > best.days {
      best = Spell { first, days: i + 1 - first }
    }
  }

  spell_days = days[best.first..best.first + best.days]
  Spell { ..best, marked_days: spell_days.count(day => day.quality.is_marked) }
}

spec fn is_longest(spell: Spell, days: [Day]) -> Bool {
  opaque

  spell.first + spell.days <= days.size
    and all_enough(days, spell.first, spell.first + spell.days)
    and none_longer(days, days.size, spell.days)
    and spell.marked_days
      == days[spell.first..spell.first + spell.days].count(day => day.quality.is_marked)
}

spec fn all_enough(days: [Day], start: Int, end: Int) -> Bool {
  every i, day in days {
    if start <= i < end { day.verdict is :enough }
  }
}

// No run within the first `count` days is longer than `length`.
spec fn none_longer(days: [Day], count: Int, length: Int) -> Bool {
  every start in 0..count {
    every end in start..count + 1 {
      if all_enough(days, start, end) { end - start <= length }
    }
  }
}
