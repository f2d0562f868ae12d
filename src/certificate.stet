// A calibration as it's shown to a customer.
import json { Json }
import time { Date }
import ./failure { WrongPeriod }
import ./forecast { Trend }
import ./interval { Limit }
import ./model { Model }
import ./reading { arrived_in_tolerance, left_in_tolerance }
import ./state { Calibration }

pub data Certificate {
  id: Text,
  date: Date,
  standard: Text,
  technician: Text,
  posted_at: Moment,
  unit: Text,
  arrived_in_tolerance: Bool,
  left_in_tolerance: Bool,
  adjusted_between: Bool,
  readings: List<Line>,
  recommendation: Advice,
  wrong_period: WrongPeriod?,
}

pub Certificate is Json { writes_null = true }

pub data Line {
  point: Text,
  tolerance: Int,
  uncertainty: Int,
  as_found: Int,
  as_left: Int,
  passes_as_found: Bool,
  passes_as_left: Bool,
  drift: Int?,
  adjustment: Int,
  forecast_per_year: PerYear?,
}

pub Line is Json { writes_null = true }

pub type Units = Decimal(3)
pub data PerYear is Json { low: Units, likely: Units, high: Units }

pub data Advice {
  interval_days: Int,
  due: Date?,
  limited_by: Limit,
  own_spans: Int,
  borrowed_tools: Int,
}

pub Advice is Json { writes_null = true }

pub fn of(its_model: Model, calibration: Calibration) -> Certificate {
  Calibration { id, standard, technician, posted_at, visit, assessment, .. } = calibration
  Certificate {
    id,
    date: visit.date,
    standard,
    technician,
    posted_at,
    unit: its_model.unit,
    arrived_in_tolerance: arrived_in_tolerance(visit.readings),
    left_in_tolerance: left_in_tolerance(visit.readings),
    adjusted_between: visit.adjusted_between,
    readings: List.filled_by(visit.readings.size, at => line(its_model, calibration, at)),
    recommendation: Advice {
      interval_days: assessment.interval.days,
      due: calibration.due(),
      limited_by: assessment.interval.limited_by,
      own_spans: assessment.forecast?.own_spans else 0,
      borrowed_tools: assessment.forecast?.borrowed_tools else 0,
    },
    wrong_period: assessment.wrong_period,
  }
}

fn line(its_model: Model, calibration: Calibration, at: Size) -> Line {
  claim result.passes_as_found == (result.as_found.abs() + result.uncertainty <= result.tolerance)
  claim result.passes_as_left == (result.as_left.abs() + result.uncertainty <= result.tolerance)

  reading = calibration.visit.readings[at]
  Line {
    point: its_model.points[at].name,
    tolerance: reading.tolerance,
    uncertainty: reading.uncertainty,
    as_found: reading.as_found,
    as_left: reading.as_left,
    passes_as_found: reading.passes_as_found(),
    passes_as_left: reading.passes_as_left(),
    drift: calibration.assessment.span?.points[at].drift,
    adjustment: reading.adjustment(),
    forecast_per_year: calibration.assessment.forecast.map(it => per_year(it.points[at])),
  }
}

fn per_year(trend: Trend) -> PerYear {
  PerYear {
    low: Units.units(trend.low),
    likely: Units.units(trend.likely),
    high: Units.units(trend.high),
  }
}
