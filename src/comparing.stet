// Comparing the spans that ended against a standard with their forecasts, for the shift report.
part of state

fn State.compare(self, standard: Str, from: Date, through: Date) -> List<Comparison> {
  var found = List<Comparison>()
  rows = @calibrations.all_by(it => it.standard).from((standard, from)).through((standard, through))
  for row in rows {
    calibration = row.value()
    if calibration.assessment.departure is none { continue }
    (tool, number) = row.key()
    last = @calibrations.get((tool, number - 1)) else panic("a departure is since a calibration")
    if @is_recalled(last) or @is_recalled(calibration) { continue }

    // What's saved doesn't say which points departed, so compare them with the same forecast again.
    expected =
      last.assessment.forecast else panic("a departure is from the last calibration's forecast")
    span = calibration.assessment.span else panic("a departure is of a span")
    found.push(Comparison {
      tool,
      model: calibration.model,
      date: calibration.visit.date,
      up: shift.departed_points(expected, span, :up),
      down: shift.departed_points(expected, span, :down),
    })
  }

  found
}
