// A calibration as it's shown to a customer.
import json { Json }
import time { Date }
import ./failure { WrongPeriod }
import ./forecast { Trend }
import ./interval { Limit }
import ./model { Model }
import ./reading { arrived_in_tolerance, left_in_tolerance }
import ./state { Calibration, RecallEffect }

pub data Certificate {
  id: Text,
  date: Date,
  standard: Text,
  technician: Text,
  posted_at: Moment,
  recalled: Bool,
  unit: Text,
  arrived_in_tolerance: Bool,
  left_in_tolerance: Bool,
  adjusted_between: Bool,
  readings: List<Line>,
  recommendation: Advice,
  wrong_period: WrongPeriod?,
  revised_wrong_period: WrongPeriod?,
}

pub Certificate is Json { writes_null = true }

pub data Line {
  point: Text,
  tolerance: Int,
  uncertainty: Int,
  as_found: Int,
  as_left: Int,
  passes_as_found: Bool,
  passes_as_left: Bool,
  drift: Int?,
  adjustment: Int,
  forecast_per_year: PerYear?,
}

pub Line is Json { writes_null = true }

pub type Units = Decimal(3)
pub data PerYear is Json { low: Units, likely: Units, high: Units }

pub data Advice {
  interval_days: Int,
  due: Date?,
  limited_by: Limit,
  own_spans: Int,
  borrowed_tools: Int,
}

pub Advice is Json { writes_null = true }

pub fn of(its_model: Model, calibration: Calibration, effect: RecallEffect) -> Certificate {
  claim result.shows(its_model, calibration)
  claim result.recalled == effect.recalled
  claim result.revised_wrong_period == effect.revised_wrong_period

  // Going by the certificate alone, no point that fails is hidden under an overall pass, and a tool
  // that left out of tolerance has no date to be used until.
  claim result.arrived_in_tolerance == every it in result.readings { it.passes_as_found }
  claim result.left_in_tolerance == every it in result.readings { it.passes_as_left }
  claim (result.recommendation.due is not none) == result.left_in_tolerance

  Calibration { id, standard, technician, posted_at, visit, assessment, .. } = calibration
  Certificate {
    id,
    date: visit.date,
    standard,
    technician,
    posted_at,
    recalled: effect.recalled,
    unit: its_model.unit,
    arrived_in_tolerance: arrived_in_tolerance(visit.readings),
    left_in_tolerance: left_in_tolerance(visit.readings),
    adjusted_between: visit.adjusted_between,
    readings: List.filled_by(visit.readings.size, at => line(its_model, calibration, at)),
    recommendation: Advice {
      interval_days: assessment.interval.days,
      due: calibration.due(),
      limited_by: assessment.interval.limited_by,
      own_spans: assessment.forecast?.own_spans else 0,
      borrowed_tools: assessment.forecast?.borrowed_tools else 0,
    },
    wrong_period: assessment.wrong_period,
    revised_wrong_period: effect.revised_wrong_period,
  }
}

fn line(its_model: Model, calibration: Calibration, at: Size) -> Line {
  claim result.shows(its_model, calibration, at)

  reading = calibration.visit.readings[at]
  Line {
    point: its_model.points[at].name,
    tolerance: reading.tolerance,
    uncertainty: reading.uncertainty,
    as_found: reading.as_found,
    as_left: reading.as_left,
    passes_as_found: reading.passes_as_found(),
    passes_as_left: reading.passes_as_left(),
    drift: calibration.assessment.span?.points[at].drift,
    adjustment: reading.adjustment(),
    forecast_per_year: calibration.assessment.forecast.map(it => per_year(it.points[at])),
  }
}

fn per_year(trend: Trend) -> PerYear {
  PerYear {
    low: Units.units(trend.low),
    likely: Units.units(trend.likely),
    high: Units.units(trend.high),
  }
}

// ## What a certificate has to say
// These work out each verdict afresh, so they don't share a mistake with the code above.

pub spec fn Certificate.shows(self, its_model: Model, calibration: Calibration) -> Bool {
  Calibration { id, standard, technician, posted_at, visit, assessment, .. } = calibration
  @id == id
    and @date == visit.date
    and @standard == standard
    and @technician == technician
    and @posted_at == posted_at
    and @unit == its_model.unit
    and @adjusted_between == visit.adjusted_between
    and @wrong_period == assessment.wrong_period
    and @arrived_in_tolerance
      == every it in visit.readings { it.as_found.abs() + it.uncertainty <= it.tolerance }
    and @left_in_tolerance
      == every it in visit.readings { it.as_left.abs() + it.uncertainty <= it.tolerance }
    and @readings.size == visit.readings.size
    and every at, it in @readings { it.shows(its_model, calibration, at) }
    and @recommendation.shows(calibration)
}

spec fn Line.shows(self, its_model: Model, calibration: Calibration, at: Int) -> Bool {
  calibration.visit.readings.get(at) is some(reading)
    and its_model.points.get(at)?.name == @point
    and @tolerance == reading.tolerance
    and @uncertainty == reading.uncertainty
    and @as_found == reading.as_found
    and @as_left == reading.as_left
    and @passes_as_found == (@as_found.abs() + @uncertainty <= @tolerance)
    and @passes_as_left == (@as_left.abs() + @uncertainty <= @tolerance)
    and @adjustment == @as_left - @as_found
    and @drift == calibration.assessment.span?.points.get(at)?.drift
    and match calibration.assessment.forecast?.points.get(at) {
      none => @forecast_per_year is none
      some(trend) => @forecast_per_year is some(it)
        and it.low.units == trend.low
        and it.likely.units == trend.likely
        and it.high.units == trend.high
    }
}

spec fn Advice.shows(self, calibration: Calibration) -> Bool {
  made = calibration.assessment
  @interval_days == made.interval.days
    and @limited_by == made.interval.limited_by
    and @own_spans == (made.forecast?.own_spans else 0)
    and @borrowed_tools == (made.forecast?.borrowed_tools else 0)
    and if @due is some(due) {
      time.days_between(calibration.visit.date, due) == @interval_days
    }
}

// Making or lifting a recall edits no calibration, so it can only reach a certificate through
// `recalled` and `revised_wrong_period`. Nothing calls this.
pub fn recall_changes_nothing_else(
  its_model: Model,
  calibration: Calibration,
  effect: RecallEffect,
) -> ProofOnly<Bool> {
  claim result

  plain = of(its_model, calibration, RecallEffect { recalled: false, revised_wrong_period: none })
  shown = of(its_model, calibration, effect)
  RecallEffect { recalled, revised_wrong_period } = effect
  proof_only(shown == Certificate { ..plain, recalled, revised_wrong_period })
}
