import ./samples { visit }

test "drift runs from how a tool left to how it next arrived" {
  expect span_between(visit(0, 80, -10), visit(200, 20, 0))
    == Span { days: 200, points: [Movement { drift: 30, uncertainty: 10 }] }
}

test "a tool that stays where it was adjusted to hasn't drifted" (
  found: reading.Deviation,
  left: reading.Deviation,
) {
  expect span_between(visit(0, found, left), visit(1, left, found))?.points[0].drift == 0
}

test "no drift is worked out across an adjustment that nobody recorded" {
  expect span_between(visit(0, 0, 0), Visit { ..visit(200, 20, 0), adjusted_between: true }) is none
}

expect not can_follow(visit(5, 0, 0), visit(5, 0, 0))
expect not can_follow(visit(5, 0, 0), visit(4, 0, 0))
