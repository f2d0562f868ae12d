import random

// No two of these are the same serial number. Only A to Z have a case, and a tab isn't a space.
const serials: List<Text> = [
  "az-1",
  "az -1",
  "az  -1",
  "az-1\t",
  "\taz-1",
  "az-1\u{a0}",
  "é1",
  "É1",
]

// Has some of its letters in capitals, and some spaces at either end.
fn as_typed(serial: Str, edit rng: random.Rng) -> Text {
  var typed = " ".repeat(rng.below(3))
  for letter in serial.chars {
    typed.add(if rng.below(2) == 0 { "{letter}".upper_ascii() } else { "{letter}" })
  }

  typed + " ".repeat(rng.below(3))
}

test "a serial number is taken just when its customer has it for that model" (seed: u64) {
  var state = sample_state(), rng = random.new(seed), known = Set<(Text, Text, Int)>()
  state.add_model("twin", Model { ..gauge, name: "Twin" })
  for i in 0..30 {
    (customer, model_id) = (["acme", "bolt"][rng.below(2)], ["gauge", "twin"][rng.below(2)])
    which = rng.below(serials.size)
    typed = as_typed(serials[which], edit rng)
    if known.has((customer, model_id, which)) {
      expect state.add_tool("{i}", customer, model_id, typed, none) fails error.Error {
        status: 409,
        ..,
      }
    } else {
      state.add_tool("{i}", customer, model_id, typed, none)
      expect state.tools.get("{i}")?.serial == typed
      known.add((customer, model_id, which))
    }
  }
}
