// A model of tool: where it's tested, how far off it may be, and how long it may go unchecked.
import json { Json }
import ./reading { Tolerance }

pub type Name = Text
  where not it.is_blank() and it.char_count() <= 120, "must be 1 to 120 characters"

// Up to a hundred years.
pub type IntervalDays = Int where 1 <= it <= 36_500

pub data TestPoint is Json { name: Name, tolerance: Tolerance }

pub type TestPoints = List<TestPoint>
  where 1 <= it.size <= 50 and has_distinct_names(it), "must be 1 to 50 points with different names"

pub fn has_distinct_names(points: [TestPoint]) -> Bool {
  Set.of(points.map(point => point.name)).size == points.size
}

// A tool starts with `interval_days`, unless it's registered with an interval of its own.
pub data Model {
  name: Name,
  unit: Name,
  points: TestPoints,
  interval_days: IntervalDays,
  max_interval_days: IntervalDays,
} where interval_days <= max_interval_days, "interval_days can't be over max_interval_days"

pub Model is Json
