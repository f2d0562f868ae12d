// Gathering what a visit is assessed against. This is the only place where one tool's rows are read
// on behalf of another.
part of state

fn State.background(self, tool_id: Str, standard: Str, date: Date) -> Background {
  spec count = @saved_count(tool_id)

  // All but `others_spans` comes from the tool's own rows, which of them are recalled, and its
  // model.
  claim result.last_visit == @saved(tool_id, count)?.visit
  claim result.last_forecast == @saved(tool_id, count)?.assessment.forecast
  claim result.own_spans.map(it => it.span) == @spans_through(tool_id, count).first_items(8)
  claim @registered(tool_id) is some(tool)
    and @current_interval(tool_id) == result.intervals.current
    and result.intervals.first == tool.first_interval_days
    and @models.row(tool.model)?.max_interval_days == result.intervals.longest
    and result.intervals.failure_cap == @latest_failure_cap(tool_id)

  claim (result.taint is not none)
    == (@saved(tool_id, count) is not none
      and (@has_recall_at(tool_id, count) or @has_recall_of(standard, date)))
  claim if result.taint is some(it) {
    it.last_sound == @saved(tool_id, @latest_sound(tool_id, count))?.visit.date
  }

  claim if @registered(tool_id) is some(tool) {
    @are_ends_of(@lenders(tool_id, tool.model, date), result.others_spans.map(it => it.span))
      and result.others_spans.size <= 50
  }

  tool = @tools.get(tool_id) else panic("the caller has found the tool")
  latest = @latest(tool_id)
  Background {
    intervals: Intervals {
      current: @current_interval(tool_id) else panic("the tool was just found"),
      first: tool.first_interval_days,
      longest: @models.get(tool.model)?.max_interval_days else panic("a model is never removed"),
      failure_cap: @latest_failure_cap(tool_id),
    },
    last_visit: latest?.visit,
    last_forecast: latest?.assessment.forecast,
    own_spans: @sources_at(@own_keys(tool_id, @calibrations.count_under(tool_id))),
    others_spans: @sources_at(@lenders(tool_id, tool.model, date)),
    taint: @taint_after(tool_id, @calibrations.count_under(tool_id), standard, date),
  }
}

fn State.sources_at(self, keys: [CalibrationKey]) -> List<Source> {
  keys.map(key => @source_at(key))
}

// This doesn't copy the rest of the calibration.
fn State.source_at(self, key: CalibrationKey) -> Source {
  claim @calibrations.row(key)?.assessment.span == result.span

  @calibrations.read(key, it => Source {
    id: sources.span_id(it.id),
    span: it.assessment.span else panic("it was found by its span"),
  }) else panic("it was just found")
}

// The untainted spans of a tool's calibrations up to this number, the latest first.
spec fn State.spans_through(self, tool_id: Str, number: Int) -> [Span] {
  if not 1 <= number <= Int.max_value() { return [] }
  earlier = @spans_through(tool_id, number - 1)
  span = @saved(tool_id, number)?.assessment.span else return earlier
  if @has_recall_in_span(tool_id, number) { earlier } else { [span] + earlier }
}

// The calibrations that end the first eight of those.
fn State.own_keys(self, tool_id: Str, last: Size) -> List<CalibrationKey> {
  claim @are_ends_of(result, @spans_through(tool_id, last).first_items(8))

  var keys = List<CalibrationKey>(), number: Int = last
  while number > 0 and keys.size < max_own_spans {
    invariant @are_ends_of(keys, @spans_through(tool_id, last).first_items(keys.size))
    invariant @spans_through(tool_id, last).first_items(keys.size) + @spans_through(tool_id, number)
      == @spans_through(tool_id, last)

    if @calibrations.read((tool_id, number), it => it.assessment.span is not none) == true
        and not @is_tainted(tool_id, number) {
      keys.push((tool_id, number))
    }

    number -= 1
  }

  keys
}

spec fn State.are_ends_of(self, keys: [CalibrationKey], spans: [Span]) -> Bool {
  keys.size == spans.size
    and every at, key in keys { @calibrations.row(key)?.assessment.span == spans[at] }
}

// The calibrations to borrow a span from: one for each of the model's other tools that were
// calibrated most recently, up to `date`, passing over tainted spans. Taking only one keeps a tool
// that's checked often from speaking for the whole model. `after` leaves out that date and those
// before.
fn State.lenders(
  self,
  borrower: Text?,
  model_id: Str,
  date: Date,
  after: Date? = none,
  most: Size = max_borrowed_tools,
) -> List<CalibrationKey> {
  // That they're the latest, and that none is passed over, is only tested.
  claim result.size <= most and are_of_different_tools(result)
  claim every key in result { key.0 != borrower and @can_lend(key, model_id, date) }

  var keys = List<CalibrationKey>(), seen = Set<Text>()
  if borrower is some(id) { seen.add(id) }
  for row in @calibrations
      .all_by(it => it.with_span)
      .under(model_id)
      .through((model_id, Int(date.day_number())))
      .reversed() {
    invariant if borrower is some(id) { seen.has(id) }
    invariant are_of_different_tools(keys)
    invariant every it in keys { seen.has(it.0) and it.0 != borrower }
    invariant every it in keys { @can_lend(it, model_id, date) }

    if keys.size == most { break }
    if after is some(last) and row.read(it => it.visit.date <= last) { break }
    key = row.key()
    if seen.has(key.0) or @is_tainted(key.0, key.1) { continue }
    seen.add(key.0)
    keys.push(key)
  }

  keys
}

spec fn are_of_different_tools(keys: [CalibrationKey]) -> Bool {
  every j in 0..keys.size {
    every i in 0..j { keys[i].0 != keys[j].0 }
  }
}

spec fn State.can_lend(self, key: CalibrationKey, model_id: Str, date: Date) -> Bool {
  @calibrations.row(key) is some(it)
    and it.model == model_id
    and it.assessment.span is not none
    and not @has_recall_in_span(key.0, key.1)
    and it.visit.date.day_number() <= date.day_number()
}
