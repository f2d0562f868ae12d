// Which spans a calibration is assessed against.
import random
import ./samples { day, visit }

// Short recalls of either standard, which may overlap. Some are lifted.
fn add_recalls(edit state: State, seed: u64) {
  var rng = random.new(seed)
  tx = new_tx()
  for i in 0..rng.below(6) + 1 {
    (standard, from) = (["blocks", "ring"][rng.below(2)], rng.below(20))
    _ = state.add_recall(tx, "{i}", standard, day(from), day(from + rng.below(6)), "dropped")
    if rng.below(4) == 0 { _ = state.lift_recall(tx, "{i}", "a mistake") }
  }
}

test "a tool borrows the spans that a plain search finds" (seed: u64) {
  var state = busy_state(seed, 6)
  if each(false, true) { add_recalls(edit state, seed) }
  for on_day in [0, 7, 12, 20] {
    expect state.background("tool 0", "blocks", day(on_day)).others_spans.map(it => it.span)
      == all_on_offer(state, "tool 0", day(on_day)).map(it => it.span)
  }
}

test "of more than fifty tools, it borrows from those that were calibrated last" {
  var state = busy_state(1, 100)
  if each(false, true) { recall_blocks(edit state, 11, 12) }
  date = day(each(12, 20))
  on_offer = all_on_offer(state, "tool", date).map(it => it.span)
  expect on_offer.size > 50
  expect state.background("tool", "blocks", date).others_spans.map(it => it.span) == on_offer[..50]
}

test "older spans take the place of tainted ones, up to eight" {
  var state = sample_state(), tx = new_tx()
  for i in 1..=14 {
    _ = state.add_calibration(edit tx, "tool", "blocks", visit(100 * i, i, 0))
  }

  recall_blocks(edit state, 1000, 1200)
  own = state.background("tool", "blocks", day(1500)).own_spans
  expect own.map(it => it.span.points[0].drift) == [14, 9, 8, 7, 6, 5, 4, 3]
}

// Four tools are calibrated by turns, and a third of the time against a standard that's recalled.
// `fault_seed` decides what that one reads. Returns what's concluded from the other calibrations.
fn sound_conclusions(
  seed: u64,
  fault_seed: u64,
) -> List<(forecast.Forecast?, interval.Recommendation, failure.WrongPeriod?)> {
  var state = sample_state(), tx = new_tx()
  var rng = random.new(seed), fault = random.new(fault_seed), sound = List<Assessment>()
  state.add_standard("ring", Standard { name: "Ring" })
  recall_blocks(edit state, 0, 9999)
  for i in 0..4 { state.add_tool("{i}", "acme", "gauge", "serial {i}", none) }
  for turn in 0..30 {
    (id, on_day) = ("{rng.below(4)}", 20 * turn)
    if rng.below(3) == 0 {
      posted = visit(on_day, fault.below(400) - 200, fault.below(240) - 120)
      _ = state.add_calibration(edit tx, id, "blocks", posted)
    } else {
      posted = visit(on_day, rng.below(220) - 110, rng.below(200) - 100)
      sound.push(state.add_calibration(edit tx, id, "ring", posted).assessment)
    }
  }

  sound.map(it => (it.forecast, it.interval, it.wrong_period))
}

test "what a recalled standard read makes no difference to any tool's advice" (seed: u64) {
  expect sound_conclusions(seed, 1) == sound_conclusions(seed, 2)
}
