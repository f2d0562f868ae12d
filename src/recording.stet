// Adding to a tool's history.
part of state

// A whole history is sent in one reply. This is nineteen years of weekly checks.
const max_calibrations = 1000

pub fn State.add_calibration(
  edit self,
  edit tx: Tx,
  tool_id: Str,
  standard: Str,
  visit: Visit,
) -> Calibration {
  tool = error.found(@tools.get(tool_id))
  if not @standards.has(standard) {
    fail error.with_field(error.bad_request("no standard has that id"), "standard")
  }

  last_visit = @latest(tool_id)?.visit
  if last_visit is some(last) and visit.date <= last.date {
    fail error.conflict("the tool has a calibration on or after that date", code: "out_of_order")
  }

  count = @calibrations.count_under(tool_id)
  if count >= max_calibrations {
    fail error.conflict("the tool has too many calibrations", code: "history_full")
  }

  known = Background {
    intervals: Intervals {
      current: @interval_of(tool_id) else panic("the tool was just found"),
      first: tool.first_interval_days,
      longest: @models.get(tool.model)?.max_interval_days else panic("a model is never removed"),
    },
    last_visit,
    own_spans: @own_spans(tool_id),
    others_spans: @others_spans(tool_id, tool.model, visit.date),
  }

  calibration = Calibration {
    id: tx.new_id(),
    model: tool.model,
    standard,
    technician: tx.user_id,
    posted_at: tx.now,
    visit,
    assessment: assessment.assess(visit, known),
  }

  @calibrations.insert((tool_id, count + 1), calibration)
  calibration
}

// The latest first.
fn State.own_spans(self, tool_id: Str) -> List<Span> {
  var spans = List<Span>()
  for row in @calibrations.all().under(tool_id).reversed() {
    if spans.size == max_own_spans { break }
    if row.value().assessment.span is some(span) { spans.push(span) }
  }

  spans
}

// One span from each of the model's other tools that were calibrated most recently, up to `date`.
// Taking only one keeps a tool that's checked often from speaking for the whole model.
fn State.others_spans(self, tool_id: Str, model_id: Str, date: Date) -> List<Span> {
  var spans = List<Span>(), seen = Set<Text>()
  seen.add(tool_id)
  for row in @calibrations
      .all_by(it => it.with_span)
      .under(model_id)
      .through((model_id, date))
      .reversed() {
    if spans.size == max_borrowed_tools { break }
    (other, _) = row.key()
    if seen.has(other) { continue }
    seen.add(other)
    spans.push(row.value().assessment.span else panic("the index only has rows with a span"))
  }

  spans
}
