import random
import ./samples { day, visit }

test "a recalled failure no longer holds an interval back, and a sound one before it does" {
  var state = sample_state(), tx = new_tx()
  sound = state.add_calibration(edit tx, "tool", "blocks", visit(100, 120, 0)).assessment.interval
  later = state.add_calibration(edit tx, "tool", "blocks", visit(200, 300, 0)).assessment.interval
  expect later.days < sound.days < 100

  (from_day, expected) = each<(Int, IntervalDays?)>((200, sound.days), (100, none))
  recall_blocks(edit state, from_day, 200)
  expect state.latest_failure_cap("tool") == expected
  lift(edit state)
  expect state.latest_failure_cap("tool") == later.days
}

// It fails after some steady years, and may need several tries at a repair. It's then checked every
// day that it's fit for use, so only time on the shelf is ever long.
test "a failed tool that never holds in use gets no more than it first came back with" (seed: u64) {
  var state = sample_state(), tx = new_tx(), rng = random.new(seed)
  state.add_standard("ring", Standard { name: "Ring" })
  _ = state.add_recall(tx, "recall", "ring", day(0), day(9999), "dropped")
  for i in 1..=8 {
    _ = state.add_calibration(edit tx, "tool", "blocks", visit(100 * i, 0, 0))
  }

  var posted = visit(900, 96 + rng.below(400), 200 * rng.below(2)), on_day = 900
  var most = state.add_calibration(edit tx, "tool", "blocks", posted).assessment.interval.days
  var is_back = left_in_tolerance(posted.readings)
  for _ in 0..8 {
    on_day += if left_in_tolerance(posted.readings) { 1 } else { 1 + rng.below(800) }
    standard = if rng.below(4) == 0 { "ring" } else { "blocks" }
    posted = visit(on_day, rng.below(20), [0, 0, 50, 200][rng.below(4)])
    days = state.add_calibration(edit tx, "tool", standard, posted).assessment.interval.days
    expect days <= most
    if not is_back and standard == "blocks" and left_in_tolerance(posted.readings) {
      is_back = true
      most = days
    }

    expect state.failure_allows("tool", most) and not state.failure_allows("tool", most + 1)
  }
}
