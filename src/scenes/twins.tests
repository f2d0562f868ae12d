// Two tools get the same calibrations, and one also gets something that should make no difference.
import server/scenarios { Reply }
import ../main { with_server }
import ../samples
import ./laboratory { extend, id_of, log_in, open_lab }
import ./plain_list { Level }

with scenarios

// How many times 40 days it is after the tool's latest calibration, and how it was found and left.
type Posting = (Periods, Level, Level)
type Periods = Int where 1 <= it <= 4
data Round { mistakes: List<Posting> where it.size <= 2, real: Posting, is_withdrawn: Bool }
type Rounds = List<Round> where it.size <= 6

test "what's withdrawn as no visit makes no difference to any later certificate" (rounds: Rounds) {
  with_server(() => {
    (lab, tool) = open_lab().add_gauge("Mistaken")
    twin = lab.add_gauge("Twin").1
    var last_day = 0
    for round in rounds {
      var mistaken_day = last_day, posted = List<Reply>()
      for (gap, found, left) in round.mistakes {
        mistaken_day += 40 * gap
        posted.push(lab.calibrate(tool, "{samples.day(mistaken_day)}", found.units, left.units))
      }

      for it in reverse posted {
        expect lab.withdraw(tool, id_of(it), no_visit: true).status() == 201
      }

      (gap, found, left) = round.real
      date = "{samples.day(last_day + 40 * gap)}"
      made = lab.calibrate(tool, date, found.units, left.units)
      expected = lab.calibrate(twin, date, found.units, left.units)
      for field in ["adjusted_between", "readings", "recommendation", "wrong_period"] {
        expect made.json_at(field) == expected.json_at(field)
      }

      if round.is_withdrawn {
        expect lab.withdraw(tool, id_of(made)).status() == 201
        expect lab.withdraw(twin, id_of(expected)).status() == 201
      } else {
        last_day += 40 * gap
      }
    }
  })
}

type Postings = List<Posting> where it.size <= 5

// The second tool of each model borrows from the first.
test "an extension makes no difference to any certificate" (postings: Postings) {
  with_server(() => {
    (lab, extended) = open_lab().add_gauge("Extended")
    (twins_lab, twin) = lab.add_gauge("Twin")
    pairs = [(extended, twin), (lab.add_tool("2"), twins_lab.add_tool("2"))]
    boss = log_in("boss")
    var on_day = 0
    for (gap, found, left) in postings {
      on_day += 100 * gap
      for (tool, its_twin) in pairs {
        made = lab.calibrate(tool, "{samples.day(on_day)}", found.units, left.units)
        expected = lab.calibrate(its_twin, "{samples.day(on_day)}", found.units, left.units)
        _ = extend(boss, tool, 15 * gap)
        expect lab.owner.get("{tool}/calibrations").json_at("items.0") == made.body
        for field in ["adjusted_between", "readings", "recommendation", "wrong_period"] {
          expect made.json_at(field) == expected.json_at(field)
        }
      }
    }
  })
}
