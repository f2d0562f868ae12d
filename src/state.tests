// What the tests of this module's parts share.
import random
import ./samples { day, visit }

const gauge: Model = Model {
  name: "Gauge",
  unit: "um",
  points: [model.TestPoint { name: "zero", tolerance: 100 }],
  interval_days: 100,
  max_interval_days: 1000,
}

fn new_tx(by: Str = "tess", role: Role = Role.manager, at_ms: Int = 0) -> Tx {
  saved_state.fake_tx(by, Moment.from_ms(at_ms), role.rank)
}

fn sample_state() -> State {
  var state = State {}
  state.add_standard("blocks", Standard { name: "Blocks" })
  state.add_model("gauge", gauge)
  state.add_tool("tool", "acme", "gauge", "1", none)
  var tx = new_tx()
  _ = state.add_calibration(edit tx, "tool", "blocks", visit(0, 50, 10))
  state
}

fn recall_blocks(edit state: State, from_day: Int, through_day: Int, by: Str = "tess") {
  tx = new_tx(by)
  _ = state.add_recall(tx, "recall", "blocks", day(from_day), day(through_day), "dropped")
}

fn lift(edit state: State, by: Str = "tess") {
  _ = state.lift_recall(new_tx(by), "recall", "a mistake")
}

// ## A plain search for spans

// Tools of two models, with a few calibrations each on days that often tie. Some of those have no
// span, some are withdrawn, and a few are against a second standard.
fn busy_state(seed: u64, tool_count: Int) -> State {
  var state = sample_state(), rng = random.new(seed), tx = new_tx()
  state.add_model("twin", Model { ..gauge, name: "Twin" })
  state.add_standard("ring", Standard { name: "Ring" })
  for i in 0..tool_count {
    id = "tool {i}"
    state.add_tool(id, "acme", if rng.below(8) == 0 { "twin" } else { "gauge" }, id, none)
    for nth in 0..rng.below(3) + 2 {
      posted = Visit {
        ..visit(nth * 5 + rng.below(5), rng.below(90), 0),
        adjusted_between: rng.below(8) == 0,
      }

      added = state.add_calibration(
        edit tx,
        id,
        if rng.below(3) == 0 { "ring" } else { "blocks" },
        posted,
      )
      if rng.below(10) == 0 { _ = state.withdraw(tx, id, added.id, "a mistake", false) }
    }
  }

  state
}

fn is_sound(state: State, it: Calibration) -> Bool {
  not state.recalls.all().values().any(recall => {
    recall.lifted is none
      and recall.standard == it.standard
      and recall.from <= it.visit.date <= recall.through
  })
}

data PlainSpan { tool: Text, start: Calibration, end: Calibration, span: Span }

// A tool's untainted spans of known drift, up to this date, the latest first.
fn good_spans(state: State, tool: Str, date: Date) -> List<PlainSpan> {
  history = state.calibrations.all().under(tool).values().filter(it => it.visit.date <= date)
  var found = List<PlainSpan>()
  for at, end in reverse history {
    span = end.assessment.span else continue
    start = history[at - 1]
    if is_sound(state, start) and is_sound(state, end) {
      found.push(PlainSpan { tool, start, end, span })
    }
  }

  found
}

// The latest such span from each other tool of the model, the latest first.
fn all_on_offer(state: State, tool_id: Str, date: Date) -> List<PlainSpan> {
  var found = List<PlainSpan>()
  for (id, tool) in state.tools.all().to_list() {
    if id == tool_id or tool.model != state.tools.get(tool_id)?.model { continue }
    found.extend(good_spans(state, id, date).first_items(1))
  }

  found.sorted_by(it => (it.end.visit.date, it.tool[..])).reversed()
}
