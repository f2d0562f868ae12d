// What is measured at one test point, and whether it passes. Every amount is a whole number of its
// model's unit, such as nanometres, so a verdict never depends on rounding.

pub const max_units = 1_000_000_000

// What the tool showed, less the standard's value.
pub type Deviation = Int where -max_units <= it <= max_units
pub type Uncertainty = Int where 0 <= it <= max_units
pub type Tolerance = Int where 1 <= it <= max_units

pub data Reading {
  as_found: Deviation,
  as_left: Deviation,
  uncertainty: Uncertainty,
  tolerance: Tolerance,
}

pub fn passes(error: Deviation, uncertainty: Uncertainty, tolerance: Tolerance) -> Bool {
  claim result == (-tolerance <= error - uncertainty and error + uncertainty <= tolerance)

  // Wherever within the uncertainty the truth lies, a tool that passed is within tolerance.
  claim every truth: Int {
    if result and -uncertainty <= truth - error <= uncertainty { -tolerance <= truth <= tolerance }
  }

  error.abs() + uncertainty <= tolerance
}

pub fn Reading.passes_as_found(self) -> Bool {
  claim result == (@as_found.abs() + @uncertainty <= @tolerance)

  passes(@as_found, @uncertainty, @tolerance)
}

pub fn Reading.passes_as_left(self) -> Bool {
  claim result == (@as_left.abs() + @uncertainty <= @tolerance)

  passes(@as_left, @uncertainty, @tolerance)
}

pub fn Reading.adjustment(self) -> Int { @as_left - @as_found }

pub fn arrived_in_tolerance(readings: [Reading]) -> Bool {
  claim result == every it in readings { it.as_found.abs() + it.uncertainty <= it.tolerance }

  readings.all(reading => reading.passes_as_found())
}

pub fn left_in_tolerance(readings: [Reading]) -> Bool {
  claim result == every it in readings { it.as_left.abs() + it.uncertainty <= it.tolerance }

  readings.all(reading => reading.passes_as_left())
}

expect passes(8, 2, 10) and passes(-8, 2, 10)
expect not passes(9, 2, 10) and not passes(-9, 2, 10)
expect not passes(0, 11, 10)
expect not passes(-max_units, max_units, max_units)
