// The routes that tell staff when a standard is suspect, and which calibrations relied on it.
import json { Json }
import time { Date }
import server/http { Request, Staff }
import server/verbs { Verbs }
import ./paging { Listing, Wanted }
import ./shift { Departure, Direction, Shift }
import ./state { database }

pub fn add_routes(edit router: http.Router<Text>) {
  router.read("GET /shifts", list_shifts)
  router.read("GET /standards/:id/calibrations", list_uses)
}

data Dates is http.Query {
  from: Date = Date { year: 0, month: 1, day: 1 },
  through: Date = Date { year: 9999, month: 12, day: 31 },
}

data ShiftView is Json {
  standard: Text,
  standard_name: Text,
  direction: Direction,
  from: Date,
  through: Date,
  tools_shifted: Int,
  tools_compared: Int,
}

data Shifts is Json { items: List<ShiftView> }

// Shifts are found afresh each time, so late postings, withdrawals and recalls all count.
fn list_shifts(caller: Staff<Text>, request: Request, dates: Dates) -> Shifts {
  database.read(request, state => {
    var items = List<ShiftView>()
    spoiled = state.spoiled_spans(caller)
    for (id, standard) in state.all_standards(caller) {
      comparisons = state.comparisons(caller, id, dates.from, dates.through, spoiled)
      for found in shift.find_shifts(comparisons) {
        Shift { direction, from, through, tools_shifted, tools_compared } = found
        items.push(ShiftView {
          standard: id,
          standard_name: standard.name,
          direction,
          from,
          through,
          tools_shifted,
          tools_compared,
        })
      }
    }

    Shifts { items: items.sorted_by(it => it.from) }
  })
}

data Use { tool: Text, calibration: Text, date: Date, recalled: Bool, departure: Departure? }
Use is Json { writes_null = true }

fn list_uses(
  caller: Staff<Text>,
  request: Request,
  id: Str,
  dates: Dates,
  wanted: Wanted,
) -> Listing<Use> {
  database.read(request, state => {
    paging.listing(state.uses_page(caller, id, dates.from, dates.through, wanted, (tool, it) => {
      Use {
        tool,
        calibration: it.id,
        date: it.visit.date,
        recalled: state.is_recalled(it),
        departure: it.assessment.departure,
      }
    }))
  })
}
