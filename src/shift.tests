import random
import ./samples { day }

test "a tool departs only by more than its forecast and its uncertainty allow" {
  trend = Trend { low: 10_000, likely: 20_000, high: 30_000 }
  expected = Forecast { own_spans: 3, borrowed_tools: 0, points: [trend, trend] }
  (drifts, up, down) = each(
    ([70, 10], false, false),
    ([40, 71], true, false),
    ([9, 40], false, true),
    ([9, 71], true, true),
  )
  span = Span { days: 730, points: drifts.map(drift => Movement { drift, uncertainty: 10 }) }
  expect departure(expected, span) == Departure { up, down }
}

fn seen(tool: Int, on_day: Int, went: Direction?, points: [Int] = [0]) -> Comparison {
  Comparison {
    tool: "{tool}",
    model: "{tool % 3}",
    date: day(on_day),
    up: if went == :up { copy points } else { [] },
    down: if went == :down { copy points } else { [] },
  }
}

// Tools that went up on these days, and `steady` more that held on the first of them.
fn shifts_among(days: [Int], steady: Int = 0) -> List<Shift> {
  held = List.filled_by(steady, i => seen(100 + i, days[0], none))
  find_shifts(held + List.filled_by(days.size, i => seen(i, days[i], :up)))
}

test "it takes five tools, within ninety days, and two thirds of those compared" {
  expect shifts_among([0, 1, 2, 3, 89], steady: 2) == [
    Shift { direction: :up, from: day(0), through: day(89), tools_shifted: 5, tools_compared: 7 },
  ]
  expect shifts_among([0, 1, 2, 3]).is_empty()
  expect shifts_among([0, 1, 2, 3, 90]).is_empty()
  expect shifts_among([0, 1, 2, 3, 4], steady: 3).is_empty()
  expect shifts_among([0, 1, 2, 3, 4, 4], steady: 3).size == 1
}

test "one tool that's checked often isn't many tools, and nor are tools that disagree" {
  expect find_shifts(List.filled_by(20, i => seen(1, i, :up))).is_empty()
  expect find_shifts(List.filled_by(20, i => seen(i, i, Direction.all[i % 2]))).is_empty()
}

test "tools of one model have to agree on a point, and those of different models needn't" {
  expect find_shifts(List.filled_by(5, i => seen(3 * i, 0, :up, [i]))).is_empty()
  expect find_shifts(List.filled_by(5, i => seen(3 * i, 0, :up, [i, 9])))[0].tools_shifted == 5
  expect find_shifts(List.filled_by(5, i => seen(i, 0, :up, [i % 3])))[0].tools_shifted == 5
}

test "a long shift is reported once, and a later one separately" {
  found = shifts_among(List.filled_by(30, i => i * 10) + List.filled(5, 500))
  expect found.map(it => (it.from, it.through, it.tools_shifted))
    == [(day(0), day(290), 30), (day(500), day(500), 5)]
}

test "a day's shift stands out in a busy laboratory" {
  all = List.filled_by(600, i => seen(i, i / 10, if i / 10 == 30 { :down } else { none }))
  expect find_shifts(all).map(it => (it.direction, it.from, it.through))
    == [(:down, day(30), day(30))]
}

fn went_up(all: [Comparison], model: Str, point: Int) -> Int {
  Set.of(all.filter(it => it.model == model and it.up.has(point)).map(it => it.tool)).size
}

// Says whether a date is in a shift by trying every pair of dates, as NOTES.md words the rule.
fn is_in_shift(all: [Comparison], date: Date) -> Bool {
  ends = all.filter(it => not it.up.is_empty()).map(it => it.date)
  ends.any(from => ends.any(through => {
    inside = all.filter(it => from <= it.date <= through)
    shifted =
      ["0", "1", "2"].sum(model => max(went_up(inside, model, 0), went_up(inside, model, 1)))
    compared = Set.of(inside.map(it => it.tool)).size
    from <= date <= through
      and time.days_between(from, through) < 90
      and shifted >= 5
      and 3 * shifted >= 2 * compared
  }))
}

test "the shifts are those that a plain search finds" (seed: u64) {
  var rng = random.new(seed)
  choices: List<List<Int>> = [[], [], [0], [0], [1], [0, 1], [0, 1]]
  all = List
    .filled_by(30, _ => seen(rng.below(15), rng.below(40) * 10, :up, choices[rng.below(7)]))
    .sorted_by(it => it.date)
  found = find_shifts(all)
  for it in all {
    expect found.count(shift => shift.from <= it.date <= shift.through)
      == if is_in_shift(all, it.date) { 1 } else { 0 }
  }
}
