// Which forecast a shift report compares each span with, checked against a plain model.
import random
import ./samples { day, visit }

data PlainForecast { made: forecast.Forecast?, used: List<PlainSpan> }

fn unless_quick(spans: [PlainSpan], interval_days: Int) -> List<PlainSpan> {
  shows_wear = spans.any(it => it.span.points[0].drift.abs() > 10)
  if shows_wear or 4 * spans.sum(it => it.span.days) >= interval_days { spans } else { [] }
}

// What NOTES.md gives for a tool's calibration of this date, going by the state as it is now.
fn plain_forecast(state: State, tool: Str, date: Date) -> PlainForecast {
  history = state.calibrations.all().under(tool).values()
  arrived_with = history.last_where(
    it => it.visit.date < date and is_sound(state, it)
  )?.assessment.interval.days else 100
  own = unless_quick(good_spans(state, tool, date).first_items(8), arrived_with)
  others = unless_quick(
    all_on_offer(state, tool, date).first_items(if own.size < 3 { 50 } else { 0 }),
    arrived_with,
  )
  PlainForecast {
    made: forecast.forecast(own.map(it => it.span), others.map(it => it.span)),
    used: own + others,
  }
}

// `issued` has each calibration's forecast, by its id.
data PlainLab { state: State, issued: Map<Text, PlainForecast> }

// Each tool keeps its own dates, so a lender's span is often posted after a forecast of a later
// date. Withdrawals, recalls and lifts come in between.
fn eventful_lab(seed: u64, tool_count: Int, steps: Int) -> PlainLab {
  var state = sample_state(), issued = Map<Text, PlainForecast>(), rng = random.new(seed)
  state.add_model("twin", Model { ..gauge, name: "Twin" })
  state.add_standard("ring", Standard { name: "Ring" })
  for i in 0..tool_count {
    state.add_tool("{i}", "acme", if rng.below(8) == 0 { "twin" } else { "gauge" }, "no. {i}", none)
  }

  for step in 0..steps {
    var tx = new_tx(at_ms: step + 1)
    (tool, standard) = ("{rng.below(tool_count)}", ["blocks", "blocks", "ring"][rng.below(3)])
    last = state.latest(tool)
    last_day = time.days_between(day(0), last?.visit.date else day(0))
    match rng.below(20) {
      0 | 1 => if last is some(it) {
        _ = state.withdraw(tx, tool, it.id, "a mistake", rng.below(2) == 0)
      }
      2 | 3 => {
        from = last_day - 10 * rng.below(8)
        _ = state.add_recall(tx, "{step}", "ring", day(from), day(from + rng.below(50)), "dropped")
      }
      4 => if state.recalls.all().to_list().first_where(it => it.1.lifted is none)
          is some((id, _)) {
        _ = state.lift_recall(tx, id, "a mistake")
      }
      else => {
        on_day = last_day + [10, 10, 30, 60][rng.below(4)]
        posted = Visit {
          ..visit(on_day, rng.below(21) - 10 + [0, 0, 0, 25, -25][rng.below(5)], 0),
          adjusted_between: rng.below(10) == 0,
        }

        added = state.add_calibration(edit tx, tool, standard, posted)
        issued[added.id] = plain_forecast(state, tool, posted.date)
        expect issued[added.id].made == added.assessment.forecast
        expect added.used == issued[added.id].used.map(it => sources.span_id(it.end.id))
      }
    }
  }

  PlainLab { state, issued }
}

fn PlainLab.has_lost_any(self, used: [PlainSpan]) -> Bool {
  withdrawn = @state.withdrawals.all().values().map(it => it.calibration.id)
  used
    .flat_map(it => [it.start, it.end])
    .any(it => withdrawn.has(it.id) or not is_sound(@state, it))
}

fn PlainSpan.compared_with(self, expected: PlainForecast) -> Comparison? {
  made = try expected.made
  Comparison {
    tool: @tool,
    model: @end.model,
    date: @end.visit.date,
    up: shift.departed_points(made, @span, :up),
    down: shift.departed_points(made, @span, :down),
  }
}

fn compare_all(state: State) -> List<Comparison> {
  state.compare("blocks", day(0), day(9999), state.find_spoiled())
}

fn check_comparisons(lab: PlainLab) {
  state = lab.state
  var expected = List<Comparison>()
  for it in state.tools.all().keys().flat_map(tool => good_spans(state, tool, day(9999))) {
    if it.end.standard != "blocks" { continue }
    issued = lab.issued[it.start.id]
    goes_by = if lab.has_lost_any(issued.used) {
      plain_forecast(state, it.tool, it.start.visit.date)
    } else {
      issued
    }

    expected.push(it.compared_with(goes_by) else continue)
  }

  found = compare_all(state)
  expect found.map(it => it.date).is_sorted()
  expect found.sorted_by(it => it.tool) == expected.sorted_by(it => (it.tool[..], it.date))
}

test "a forecast is made again just if it used what's now recalled or withdrawn" (seed: u64) {
  check_comparisons(eventful_lab(seed, each(2, 6), 50))
}

test "a forecast is made again from the latest fifty lenders, where there are more" {
  check_comparisons(eventful_lab(1, 90, 400))

  // One lender more or less seldom changes a departure, so compare the forecasts themselves.
  state = busy_state(1, 100)
  var most_borrowed = 0
  for ((tool, number), it) in state.calibrations.all().to_list() {
    made = state.forecast_afresh(tool, number, state.pool_on(it.model, it.visit.date, Pool {}))
    expect made == plain_forecast(state, tool, it.visit.date).made
    most_borrowed = max(most_borrowed, made?.borrowed_tools else 0)
  }

  expect most_borrowed == 50
}

// As an earlier release saved it.
fn without_sources(take state: State) -> State {
  for key in state.calibrations.all().keys() {
    _ = state.calibrations.update(key, it => { it.used = none })
  }

  state
}

test "an earlier release's forecast is made again if it used what's now recalled or withdrawn" (
  seed: u64,
) {
  lab = eventful_lab(seed, each(2, 6), 50)
  found = compare_all(without_sources(copy lab.state))
  for it in lab.state.tools.all().keys().flat_map(tool => good_spans(lab.state, tool, day(9999))) {
    if it.end.standard != "blocks" { continue }
    issued = lab.issued[it.start.id]
    got = found.filter(one => one.tool == it.tool and one.date == it.end.visit.date).first()
    expect got == it.compared_with(plain_forecast(lab.state, it.tool, it.start.visit.date))
      or (got == it.compared_with(issued) and not lab.has_lost_any(issued.used))
  }
}

fn post_at(
  edit state: State,
  ms: Int,
  tool: Str,
  on_day: Int,
  as_found: reading.Deviation,
  standard: Str = "blocks",
) -> Text {
  var tx = new_tx(at_ms: ms)
  state.add_calibration(edit tx, tool, standard, visit(on_day, as_found, 0)).id
}

test "an earlier release's forecast isn't made again for a span that it couldn't have used" {
  // The forecast is dated day 100, and is made at 50 ms.
  (model_id, on_day, posted_at, spoiled_at, is_remade) = each(
    ("gauge", 100, 40, 60, true),
    ("gauge", 100, 40, 50, true),
    ("twin", 100, 40, 60, false),
    ("gauge", 101, 40, 60, false),
    ("gauge", 100, 51, 60, false),
    ("gauge", 100, 40, 49, false),
  )

  var state = sample_state()
  state.add_model("twin", Model { ..gauge, name: "Twin" })
  state.add_standard("ring", Standard { name: "Ring" })
  for id in ["borrower", "late"] { state.add_tool(id, "acme", "gauge", id, none) }
  _ = post_at(edit state, 1, "tool", 100, 70)
  _ = post_at(edit state, 50, "borrower", 100, 0)
  _ = post_at(edit state, 70, "borrower", 200, 0)

  // A forecast that's made again borrows this steady tool's span too, and then expects no wear.
  for it in [0, 100] { _ = post_at(edit state, 80 + it, "late", it, 0) }

  state.add_tool("spoiled", "acme", model_id, "spoiled", none)
  _ = post_at(edit state, 2, "spoiled", 0, 0)
  id = post_at(edit state, posted_at, "spoiled", on_day, 0, "ring")
  if each(true, false) {
    _ = state.withdraw(new_tx(at_ms: spoiled_at), "spoiled", id, "a mistake", false)
  } else {
    _ = state.add_recall(new_tx(at_ms: spoiled_at), "recall", "ring", day(0), day(999), "dropped")
  }

  expect compare_all(without_sources(state)).map(it => it.down.is_empty()) == [is_remade]
}
