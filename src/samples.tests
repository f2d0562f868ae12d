// Small values for the tests to build on.
import time { Date }
import ./drift { Visit }
import ./reading { Deviation, Reading }

// Day 0 is January 1, 2020.
pub fn day(number: Int) -> Date {
  Date.of(2020, 1, 1)?.plus_days(number) else panic("the tests stay near 2020")
}

// A visit by a tool with one test point, whose tolerance is 100, measured to within 5.
pub fn visit(on_day: Int, as_found: Deviation, as_left: Deviation) -> Visit {
  Visit {
    date: day(on_day),
    readings: [Reading { as_found, as_left, uncertainty: 5, tolerance: 100 }],
  }
}
