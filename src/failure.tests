import ./samples { day, visit }

fn likely(last: Visit?, now: Visit) -> (Date?, Basis) {
  period = wrong_period(last, now) else panic("it arrived out of tolerance")
  (period.likely_from, period.basis)
}

expect wrong_period(visit(0, 200, 0), visit(100, 95, 200)) is none

test "the likely period begins where steady drift crosses the limit" {
  side = each(1, -1)
  expect wrong_period(visit(0, 70, 0), visit(200, side * 190, 0)) == WrongPeriod {
    possibly_from: day(0),
    likely_from: day(100),
    through: day(200),
    basis: :steady_drift,
  }

  expect likely(visit(0, 0, side * -90), visit(200, side * 110, 0)).0 == day(185)
  expect likely(visit(0, 0, side * 95), visit(200, side * 96, 0)).0 == day(0)
}

test "the first test point to fail decides" {
  earlier = Visit { date: day(0), readings: List.filled(3, visit(0, 0, 0).readings[0]) }
  readings = [100, -380, 0].flat_map(error => visit(0, error, 0).readings)
  expect likely(earlier, Visit { date: day(200), readings }).0 == day(50)
}

test "the whole time is in doubt if steady drift can't be assumed" {
  failed = visit(200, 190, 0)
  expect likely(visit(0, 0, 96), failed) == (day(0), :left_out_of_tolerance)
  expect likely(visit(0, 0, 0), Visit { ..failed, adjusted_between: true })
    == (day(0), :adjusted_between)
  expect likely(none, failed) == (none, :no_earlier_calibration)
}

test "a measurement too uncertain to pass puts the whole time in doubt" {
  vague = Reading { as_found: 0, as_left: 0, uncertainty: 101, tolerance: 100 }
  expect likely(visit(0, 0, 0), Visit { date: day(200), readings: [vague] }).0 == day(0)
}

test "a tool that was left at one limit isn't wrong until it crosses the other" {
  // It left passing. With the later, larger uncertainty, it passes from day 1 to day 189.
  side = each(1, -1)
  failed = Reading { as_found: side * -105, as_left: 0, uncertainty: 6, tolerance: 100 }
  expect likely(visit(0, 0, side * 95), Visit { date: day(200), readings: [failed] }).0 == day(189)
}

test "a taint comes before any other basis, and reaches back to the last sound calibration" {
  (last, last_sound) = (visit(100, 0, each(0, 96)), each(some(day(0)), none))
  failed = Visit { ..visit(200, 190, 0), adjusted_between: each(false, true) }
  expect wrong_period(last, failed, Taint { last_sound }) == WrongPeriod {
    possibly_from: last_sound,
    likely_from: last_sound,
    through: day(200),
    basis: :recalled,
  }

  expect wrong_period(last, visit(200, 0, 0), Taint { last_sound }) is none
}
