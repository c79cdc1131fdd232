// Why the ratings are those that the curves and the gaugings make.
part of gaugings

spec fn is_count_before(
  count: Int,
  gaugings: [(Moment, Gauging)],
  curve: (Moment, Curve)?,
) -> Bool {
  0 <= count <= gaugings.size
    and if curve is some((since, _)) {
      every i, gauging in gaugings { (gauging.0 < since) == (i < count) }
    } else {
      count == gaugings.size
    }
}

// The gauging at `first` calls for `shift`, and none since, up to `next`, could be compared.
spec fn is_suspect(
  gaugings: [(Moment, Gauging)],
  first: Int,
  next: Int,
  rating: Rating,
  shift: Int,
) -> Bool {
  0 <= first < next <= gaugings.size
    and fit(rating, gaugings[first].1) is :off(called_for)
    and called_for == shift
    and every between in first + 1..next { fit(rating, gaugings[between].1) is :beyond }
}

spec fn is_shift_within(
  gaugings: [(Moment, Gauging)],
  start: Int,
  end: Int,
  before: Rating,
  after: Rating,
) -> Bool {
  opaque

  any j in start..end {
    any i in start..j { show_shift(gaugings, i, j, before, after) }
  }
}

// Each rating after the first is a shift of the one before, by gaugings from `start` to `end`.
spec fn are_shifts(ratings: [Rating], gaugings: [(Moment, Gauging)], start: Int, end: Int) -> Bool {
  every k in 1..ratings.size {
    ratings[k].source is :shifted
      and ratings[k].curve == ratings[0].curve
      and is_shift_within(gaugings, start, end, ratings[k - 1], ratings[k])
  }
}

proof fn one_more_shift(
  ratings: [Rating],
  shifted: Rating,
  gaugings: [(Moment, Gauging)],
  start: Int,
  end: Int,
  i: Int,
  j: Int,
) {
  require ratings.size > 0
    and are_shifts(ratings, gaugings, start, end)
    and shifted.source is :shifted
  require start <= i < j < end and show_shift(gaugings, i, j, ratings[ratings.size - 1], shifted)
  claim are_shifts(ratings + [shifted], gaugings, start, end)
}

proof fn shifts_are_sound(
  ratings: [Rating],
  made: [Rating],
  curves: [(Moment, Curve)],
  gaugings: [(Moment, Gauging)],
  at: Int,
  start: Int,
  end: Int,
) {
  require is_in_order(curves) and 0 <= at < curves.size and are_sound(ratings, curves, gaugings)
  require is_count_before(start, gaugings, curves.get(at))
    and is_count_before(end, gaugings, curves.get(at + 1))
  require made.size > 0 and made[0].source is :entered and is_as_entered(made[0], curves[at])
  require are_shifts(made, gaugings, start, end)
  claim are_sound(ratings + made, curves, gaugings)

  prove every k in 1..made.size { is_sound(made[k], made[k - 1], curves, gaugings) }
}

// ## Why no pair is missed

spec fn has_no_pair(gaugings: [(Moment, Gauging)], start: Int, end: Int, rating: Rating) -> Bool {
  every j in start..end {
    every i in start..j { not is_pair(gaugings, i, j, rating) }
  }
}

// The gauging at `first` disagrees, and none since, up to `next`, could be compared.
spec fn is_unmatched(gaugings: [(Moment, Gauging)], first: Int, next: Int, rating: Rating) -> Bool {
  0 <= first < next <= gaugings.size
    and fit(rating, gaugings[first].1) is :off(_)
    and every between in first + 1..next { fit(rating, gaugings[between].1) is :beyond }
}

// The gaugings from `start` to `end` were judged before the last rating was made.
spec fn are_spent(ratings: [Rating], gaugings: [(Moment, Gauging)], start: Int, end: Int) -> Bool {
  ratings.last() is some(last)
    and every i in start..end { is_spent(gaugings, i, ratings.get(ratings.size - 2), last) }
}

// No pair from `start` to `end` leaves the rating at `k` in force.
spec fn misses_no_pair(
  ratings: [Rating],
  k: Int,
  gaugings: [(Moment, Gauging)],
  start: Int,
  end: Int,
) -> Bool {
  ratings.get(k) is some(rating) and every j in start..end {
    every i in start..j {
      if is_pair(gaugings, i, j, rating) {
        is_shifted_by(ratings.get(k + 1), gaugings[i].0)
          or is_spent(gaugings, i, ratings.get(k - 1), rating)
      }
    }
  }
}

proof fn pair_is_heeded(
  ratings: [Rating],
  shifted: Rating,
  gaugings: [(Moment, Gauging)],
  start: Int,
  end: Int,
  fresh: Int,
  i: Int,
  j: Int,
) {
  require is_in_order(gaugings) and ratings.size > 0 and 0 <= start <= fresh <= i < j < end
  require every k in 0..ratings.size - 1 { misses_no_pair(ratings, k, gaugings, start, end) }
  require are_spent(ratings, gaugings, start, fresh)
  require has_no_pair(gaugings, fresh, j, ratings[ratings.size - 1])
  require shifted.source is :shifted
    and show_shift(gaugings, i, j, ratings[ratings.size - 1], shifted)
  claim every k in 0..ratings.size { misses_no_pair(ratings + [shifted], k, gaugings, start, end) }
  claim are_spent(ratings + [shifted], gaugings, start, j + 1)
}

proof fn pairs_are_heeded(
  ratings: [Rating],
  made: [Rating],
  curves: [(Moment, Curve)],
  gaugings: [(Moment, Gauging)],
  at: Int,
  start: Int,
  end: Int,
) {
  require is_in_order(curves) and 0 <= at < curves.size and are_heeded(ratings, curves, gaugings)
  require is_count_before(start, gaugings, curves.get(at))
    and is_count_before(end, gaugings, curves.get(at + 1))
  require made.size > 0 and made[0].source is :entered and is_as_entered(made[0], curves[at])
  require are_shifts(made, gaugings, start, end)
  require every k in 0..made.size { misses_no_pair(made, k, gaugings, start, end) }
  claim are_heeded(ratings + made, curves, gaugings)

  prove every k, rating in made {
    is_heeded(rating, made.get(k - 1), made.get(k + 1), curves, gaugings)
  }

  // `made` begins with an entered curve, so joining the lists matters to neither side.
  all = ratings + made

  // So each of the earlier ratings is still heeded.
  prove every k, rating in ratings {
    is_heeded(rating, all.get(k - 1), all.get(k + 1), curves, gaugings)
  }

  // The same holds from there on.
  prove every k in ratings.size..all.size {
    is_heeded(all[k], all.get(k - 1), all.get(k + 1), curves, gaugings)
  } by {
    prove all[k] == made[k - ratings.size] and all.get(k + 1) == made.get(k - ratings.size + 1)
  }
}
