// Comparing the spans that ended against a standard with their forecasts, for the shift report.
part of state

fn State.compare(
  self,
  standard: Str,
  from: Date,
  through: Date,
  spoiled: Spoiled,
) -> List<Comparison> {
  var found = List<Comparison>(), to_remake = List<Remake>()
  rows = @calibrations.all_by(it => it.standard).from((standard, from)).through((standard, through))
  for row in rows {
    calibration = row.value()
    if calibration.assessment.departure is none { continue }
    (tool, number) = row.key()
    last = @calibrations.get((tool, number - 1)) else panic("a departure is since a calibration")
    if @is_recalled(last) or @is_recalled(calibration) { continue }

    // What's saved doesn't say which points departed, so compare them with the forecast again.
    issued =
      last.assessment.forecast else panic("a departure is from the last calibration's forecast")
    is_spoiled = match last.used {
      some(used) => spoiled.has_any(used)
      none => spoiled.guess.may_have_used(issued, tool, last.model, last.visit.date, last.posted_at)
    }

    if is_spoiled {
      to_remake.push(Remake { model: last.model, date: last.visit.date, tool, number: number - 1 })
    } else {
      found.push(calibration.compared_with(issued, tool))
    }
  }

  if to_remake.is_empty() { return found }
  found.append(@compare_afresh(to_remake))
  found.sort_by(it => it.date)
  found
}

fn Calibration.compared_with(self, expected: Forecast, tool: Str) -> Comparison {
  span = @assessment.span else panic("a departure is of a span")
  Comparison {
    tool,
    model: @model,
    date: @visit.date,
    up: shift.departed_points(expected, span, :up),
    down: shift.departed_points(expected, span, :down),
  }
}

// ## Spoiled spans

// The spans that are now tainted or withdrawn. `guess` is only for an earlier release's forecasts.
pub type Spoiled { ids: Set<SpanId> = Set(), guess: Guess = Guess() }

fn Spoiled.has_any(self, used: [SpanId]) -> Bool {
  not @ids.is_empty() and used.any(id => @ids.has(id))
}

// Adds the span that this calibration ends, if it has one.
fn Spoiled.add(edit self, tool: Str, end: Calibration, spoiled_at: Moment) {
  if end.assessment.span is none { return }
  @ids.add(sources.span_id(end.id))
  available = Availability { ended: end.visit.date, from: end.posted_at, until: spoiled_at }
  @guess.add(tool, end.model, available)
}

// This only reads what's withdrawn or recalled, and the calibration after each that's recalled.
fn State.find_spoiled(self) -> Spoiled {
  var spoiled = Spoiled {}
  for row in @withdrawals.all() {
    row.read(it => spoiled.add(row.key().0, it.calibration, it.at))
  }

  // `done` keeps recalls that overlap from reading the same rows again.
  in_force = @recalls.all_by(it => it.in_force).values()
  var done: (Text, Date)? = none
  for recall in in_force.sorted_by(it => (it.standard[..], it.from)) {
    first = (recall.standard, recall.from)
    last = (recall.standard, recall.through)
    for row in @calibrations.all_by(it => it.standard).from(first).through(last).after(done) {
      (tool, number) = row.key()
      for end in [number, number + 1] {
        _ = @calibrations.read((tool, end), it => spoiled.add(tool, it, recall.at))
      }
    }

    done = max(last, done else last)
  }

  spoiled
}

// ## Making a forecast again

// The calibration whose forecast is to be made again.
data Remake { model: Text, date: Date, tool: Text, number: Size }

fn State.compare_afresh(self, take wanted: List<Remake>) -> List<Comparison> {
  wanted.sort_by(it => (it.model[..], it.date))
  var found = List<Comparison>()
  for of_model in wanted.chunks_by(it => it.model[..]) {
    var pool = Pool {}
    for it in of_model {
      if pool.date != it.date { pool = @pool_on(it.model, it.date, pool) }
      expected = @forecast_afresh(it.tool, it.number, pool) else continue
      found.push(
        @calibrations.read((it.tool, it.number + 1), end => end.compared_with(expected, it.tool))
          else panic("its span was just found")
      )
    }
  }

  found
}

// What a model's tools can borrow on a date, by lender and with the latest first. It has one more
// than a forecast takes, since one may be the borrower's own.
data Pool { date: Date? = none, by_lender: Map<Text, Source> = Map() }

// Goes on from the pool of an earlier date, so that a long run of tainted spans is passed over
// once, and not for every forecast.
fn State.pool_on(self, model_id: Str, date: Date, take earlier: Pool) -> Pool {
  most = max_borrowed_tools + 1
  newer = @lenders(none, model_id, date, after: earlier.date, most: most)
  var by_lender = Map.of(newer, key => (key.0, @source_at(key)))
  for lender, source in take earlier.by_lender {
    if by_lender.size < most and not by_lender.has(lender) { by_lender[lender] = source }
  }

  Pool { date, by_lender }
}

// The forecast that this calibration would get from the spans that are untainted now.
fn State.forecast_afresh(self, tool_id: Str, number: Size, pool: Pool) -> Forecast? {
  arrived_with = @interval_as_of(tool_id, number - 1) else panic("a tool is never removed")
  own = @sources_at(@own_keys(tool_id, number))
  others = pool.by_lender.filter_map((lender, it) => if lender != tool_id { it } else { none })
  sources.choose(own, others.first_items(max_borrowed_tools), arrived_with).forecast()
}
