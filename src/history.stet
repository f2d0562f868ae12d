// A tool's drift history: its calibrations joined up at each test point.
import json { Json }
import time { Date }
import server/http { Request, SignedIn }
import server/verbs { Verbs }
import ./state { Calibration, database, State, VisibleTool }

pub fn add_routes(edit router: http.Router<Text>) { router.read("GET /tools/:id/drift", show) }

pub data History is Json { unit: Text, points: List<PointHistory> }
pub data PointHistory is Json { point: Text, tolerance: Int, visits: List<Entry> }

// `total_drift` is how far the tool would have moved since its first visit, had it never been
// adjusted. It leaves out any span whose `drift` is unknown.
pub data Entry {
  date: Date,
  recalled: Bool,
  as_found: Int,
  as_left: Int,
  uncertainty: Int,
  drift: Int?,
  adjustment: Int,
  total_drift: Int,
  total_adjustment: Int,
}

pub Entry is Json { writes_null = true }

fn show(caller: SignedIn<Text>, request: Request, id: Str) -> History {
  database.read(request, state => reply(state, caller, id))
}

pub fn reply(state: State, caller: SignedIn<Text>, id: Str) -> History {
  history_of(state, state.tool_for(caller, id))
}

fn history_of(state: State, tool: VisibleTool) -> History {
  spec the_model = state.model_of(tool)
  claim result.unit == the_model.unit and result.points.size == the_model.points.size

  // Each point has every one of the tool's calibrations, in order.
  claim every at, it in result.points {
    it.point == the_model.points[at].name
      and it.tolerance == the_model.points[at].tolerance
      and it.visits.size == state.saved_count(tool.id)
      and adds_up(it.visits)
      and accounts_for_all(it.visits)
      and every i, entry in it.visits {
        state.saved(tool.id, i + 1) is some(saved)
          and entry.shows(saved, at)
          and entry.recalled == state.has_recall_of(saved.standard, saved.visit.date)
      }
  }

  // The drift that a customer reads starts from how the tool last left, so it has no adjustment in
  // it.
  claim if state.is_valid() {
    every it in result.points {
      every i, entry in it.visits {
        if i == 0 or state.saved(tool.id, i + 1)?.visit.adjusted_between == true {
          entry.drift is none
        } else {
          entry.drift is some(drift) and drift == entry.as_found - it.visits[i - 1].as_left
        }
      }
    }
  }

  (its_model, calibrations) = (state.model_of(tool), state.calibrations_of(tool))
  recalled = state.which_are_recalled(tool)
  points = List.filled_by(its_model.points.size, at => {
    point = its_model.points[at]
    PointHistory {
      point: point.name,
      tolerance: point.tolerance,
      visits: entries(calibrations, recalled, at),
    }
  })

  History { unit: its_model.unit, points }
}

spec fn Entry.shows(self, calibration: Calibration, at: Int) -> Bool {
  calibration.visit.readings.get(at) is some(reading)
    and @date == calibration.visit.date
    and @as_found == reading.as_found
    and @as_left == reading.as_left
    and @uncertainty == reading.uncertainty
    and @adjustment == reading.as_left - reading.as_found
    and @drift == calibration.assessment.span?.points.get(at)?.drift
}

// Each total is the one before it, and this visit's share.
spec fn adds_up(visits: [Entry]) -> Bool {
  every i, it in visits {
    it.total_drift == (if i == 0 { 0 } else { visits[i - 1].total_drift }) + (it.drift else 0)
      and it.total_adjustment
        == (if i == 0 { 0 } else { visits[i - 1].total_adjustment }) + it.adjustment
  }
}

// Where every span's drift is known, the two totals are the whole change since the tool first
// arrived. So nothing is counted twice, and nothing is lost.
spec fn accounts_for_all(visits: [Entry]) -> Bool {
  is_joined = every i, it in visits {
    it.drift == if i == 0 { none } else { some(it.as_found - visits[i - 1].as_left) }
  }

  if is_joined {
    every it in visits {
      visits[0].as_found + it.total_drift + it.total_adjustment == it.as_left
    }
  }
}

fn entries(calibrations: [Calibration], recalled: [Bool], at: Size) -> List<Entry> {
  require recalled.size == calibrations.size

  claim result.size == calibrations.size and adds_up(result) and accounts_for_all(result)
  claim every i, entry in result {
    entry.shows(calibrations[i], at) and entry.recalled == recalled[i]
  }

  var found = List<Entry>(), total_drift = 0, total_adjustment = 0
  for i, calibration in calibrations {
    reading = calibration.visit.readings[at]
    drift: Int? = calibration.assessment.span?.points[at].drift
    if drift is some(known) { total_drift += known }
    total_adjustment += reading.adjustment()
    found.push(Entry {
      date: calibration.visit.date,
      recalled: recalled[i],
      as_found: reading.as_found,
      as_left: reading.as_left,
      uncertainty: reading.uncertainty,
      drift,
      adjustment: reading.adjustment(),
      total_drift,
      total_adjustment,
    })
  }

  found
}
