// A tool's drift history: its calibrations joined up at each test point.
import json { Json }
import time { Date }
import server/http { Request, SignedIn }
import server/verbs { Verbs }
import ./state { Calibration, database }

pub fn add_routes(edit router: http.Router<Text>) { router.read("GET /tools/:id/drift", show) }

data History is Json { unit: Text, points: List<PointHistory> }
data PointHistory is Json { point: Text, tolerance: Int, visits: List<Entry> }

// `total_drift` is how far the tool would have moved since its first visit, had it never been
// adjusted. It leaves out any span whose `drift` is unknown.
data Entry {
  date: Date,
  as_found: Int,
  as_left: Int,
  uncertainty: Int,
  drift: Int?,
  adjustment: Int,
  total_drift: Int,
  total_adjustment: Int,
}

Entry is Json { writes_null = true }

fn show(caller: SignedIn<Text>, request: Request, id: Str) -> History {
  database.read(request, state => {
    tool = state.tool_for(caller, id)
    (its_model, calibrations) = (state.model_of(tool), state.calibrations_of(tool))
    points = List.filled_by(its_model.points.size, at => {
      point = its_model.points[at]
      PointHistory {
        point: point.name,
        tolerance: point.tolerance,
        visits: entries(calibrations, at),
      }
    })

    History { unit: its_model.unit, points }
  })
}

fn entries(calibrations: [Calibration], at: Size) -> List<Entry> {
  var found = List<Entry>(), total_drift = 0, total_adjustment = 0
  for calibration in calibrations {
    reading = calibration.visit.readings[at]
    drift: Int? = calibration.assessment.span?.points[at].drift
    if drift is some(known) { total_drift += known }
    total_adjustment += reading.adjustment()
    found.push(Entry {
      date: calibration.visit.date,
      as_found: reading.as_found,
      as_left: reading.as_left,
      uncertainty: reading.uncertainty,
      drift,
      adjustment: reading.adjustment(),
      total_drift,
      total_adjustment,
    })
  }

  found
}
