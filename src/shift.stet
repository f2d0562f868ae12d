// Noticing when many tools shift together. Tools wear independently, so if most of those that were
// measured against one standard leave their forecasts the same way, the standard is suspect.
import json { Json }
import time { Date }
import ./drift { Movement, Span, SpanDays }
import ./forecast { Forecast, Trend, unit_per_day }

pub const min_tools = 5
pub const max_days = 90

pub type Direction = up | down

// The ways in which a tool left its forecast, at any test point. It can be both, as when a
// standard's scale is off and the points are on either side of zero.
pub data Departure is Json { up: Bool, down: Bool }

// Compares a span with the forecast that was made at its start. Only what the measurements'
// uncertainty can't explain counts.
pub fn departure(expected: Forecast, span: Span) -> Departure {
  require expected.points.size == span.points.size

  // It went up if even the least drift that the readings allow is over the forecast's highest.
  claim result.up == any at, it in span.points {
    (it.drift - it.uncertainty) * 365_000 > expected.points[at].high * span.days
  }

  claim result.down == any at, it in span.points {
    (it.drift + it.uncertainty) * 365_000 < expected.points[at].low * span.days
  }

  Departure {
    up: not departed_points(expected, span, :up).is_empty(),
    down: not departed_points(expected, span, :down).is_empty(),
  }
}

// The positions of the test points that went this way.
pub fn departed_points(expected: Forecast, span: Span, direction: Direction) -> List<Int> {
  require expected.points.size == span.points.size

  claim every at: Int {
    result.has(at)
      == (0 <= at < span.points.size
        and goes(direction, expected.points[at], span.points[at], span.days))
  }

  var found = List<Int>()
  for at, moved in span.points {
    if goes(direction, expected.points[at], moved, span.days) { found.push(at) }
  }

  found
}

fn goes(direction: Direction, trend: Trend, moved: Movement, days: SpanDays) -> Bool {
  match direction {
    :up => i128(moved.drift - moved.uncertainty) * unit_per_day > i128(trend.high) * days
    :down => i128(moved.drift + moved.uncertainty) * unit_per_day < i128(trend.low) * days
  }
}

// A tool that wore as forecast never casts doubt on a standard, however its measurements erred
// within their uncertainty. `wear` is how far it really moved at each point.
pub proof fn expected_wear_is_no_departure(expected: Forecast, span: Span, wear: [Int]) {
  require expected.points.size == span.points.size, wear.size == span.points.size
  require every at, it in span.points { (it.drift - wear[at]).abs() <= it.uncertainty }
  require every at, trend in expected.points {
    trend.low * span.days <= wear[at] * unit_per_day <= trend.high * span.days
  }

  claim departure(expected, span) == Departure { up: false, down: false }
}

// A calibration against the standard, of a tool that had a forecast. `up` and `down` are the test
// points that departed each way.
pub data Comparison { tool: Text, model: Text, date: Date, up: List<Int>, down: List<Int> }

fn Comparison.points_that_went(self, direction: Direction) -> [Int] {
  match direction {
    :up => @up
    :down => @down
  }
}

fn Comparison.went(self, direction: Direction) -> Bool {
  not @points_that_went(direction).is_empty()
}

pub data Shift {
  direction: Direction,
  from: Date,
  through: Date,
  tools_shifted: Size,
  tools_compared: Size,
}

// A shift is a run of up to `max_days` days, which begins and ends with a tool going one way, and
// in which at least `min_tools` tools did so together, and two thirds of those compared. Runs that
// overlap are joined. `comparisons` are in order of date.
pub fn find_shifts(comparisons: [Comparison]) -> List<Shift> {
  days = comparisons.chunks_by(it => it.date).list()
  var shifts = List<Shift>()
  for direction in Direction.all {
    for (first, last) in joined_runs(days, direction) {
      var tally = Tally {}
      for day in days[first..last + 1] { tally.add(day, direction) }
      shifts.push(Shift {
        direction,
        from: days[first][0].date,
        through: days[last][0].date,
        tools_shifted: tally.shifted,
        tools_compared: tally.compared.size,
      })
    }
  }

  shifts.sorted_by(shift => shift.from)
}

// Returns the positions of each shift's first and last days.
fn joined_runs(days: [[Comparison]], direction: Direction) -> List<(Int, Int)> {
  var runs = List<(Int, Int)>()
  for first in 0..days.size {
    last = first + (longest_run(days[first..], direction) else continue)
    if edit runs.last() is some(run) and first <= run.1 {
      run.1 = max(run.1, last)
    } else {
      runs.push((first, last))
    }
  }

  runs
}

// Returns the position of the last day that ends a run from the first of `days`.
fn longest_run(days: [[Comparison]], direction: Direction) -> Int? {
  if not days[0].any(it => it.went(direction)) { return none }

  var tally = Tally {}, last: Int? = none
  for at, day in days {
    if time.days_between(days[0][0].date, day[0].date) >= max_days { break }
    tally.add(day, direction)
    if tally.is_shift() and day.any(it => it.went(direction)) { last = at }
  }

  last
}

// A tool counts once, however often it's checked. Of each model's tools, only those that departed
// at its commonest point count as shifted, since among many points some depart by chance. Different
// models' points can't be matched up, so their counts are added.
type Tally { compared: Set<Text> = Set(), models: Map<Text, ModelTally> = Map(), shifted: Size = 0 }

type ModelTally { tools_by_point: Map<Int, Set<Text>> = Map(), most: Size = 0 }

fn Tally.add(edit self, day: [Comparison], direction: Direction) {
  for comparison in day {
    @compared.add(comparison.tool)
    if not comparison.went(direction) { continue }

    edit of_model = @models.get_or_insert(comparison.model, ModelTally {})
    for point in comparison.points_that_went(direction) {
      edit tools = of_model.tools_by_point.get_or_insert(point, Set())
      tools.add(comparison.tool)
      if tools.size > of_model.most {
        of_model.most += 1
        @shifted += 1
      }
    }
  }
}

fn Tally.is_shift(self) -> Bool { @shifted >= min_tools and @shifted * 3 >= @compared.size * 2 }
