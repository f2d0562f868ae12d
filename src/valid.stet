// What's true of all the saved rows together. `State.rules` has every change prove that it keeps
// these true, so claims about reading the rows can rely on them. None of this runs.
part of state

pub spec fn State.is_valid(self) -> Bool { @is_numbered() and @is_in_date_order() }

pub proof fn new_state_is_valid() { claim State {}.is_valid() }

// The calibration at this place in a tool's history.
pub spec fn State.saved(self, tool_id: Str, number: Int) -> Calibration? {
  @calibrations.row((tool_id, number))
}

pub spec fn State.saved_count(self, tool_id: Str) -> Int { @calibrations.count_in(:under(tool_id)) }

// A tool's calibrations are numbered from 1, without gaps.
spec fn State.is_numbered(self) -> Bool {
  every tool_id: Text {
    every number: Int {
      (@saved(tool_id, number) is not none) == (1 <= number <= @saved_count(tool_id))
    }
  }
}

spec fn State.is_in_date_order(self) -> Bool {
  every tool_id: Text {
    every first: Int {
      every second: Int {
        if first < second
            and @saved(tool_id, first) is some(earlier)
            and @saved(tool_id, second) is some(later) {
          earlier.visit.date < later.visit.date
        }
      }
    }
  }
}
