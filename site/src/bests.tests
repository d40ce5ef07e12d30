import ./afternoon { Afternoon }
import ./sand { Sand }
import ./seesaw { Seesaw }
import ./tea { Tea }

// The card of an afternoon in which all but this score is spilt.
fn card_for(score: Int, is_wriggly: Bool) -> Card {
  var tea = Tea(), afternoon = Afternoon(is_wriggly)
  for _ in 0..(250 - score) * 15 { tea.slop(Seesaw { pivot: 860, tilt: 250_000 }) }
  while not tea.is_finished() { tea.drink() }
  afternoon.step(Seesaw { pivot: 860 }, Sand(), tea)
  afternoon.card else panic("she has finished")
}

test "a best of 196 is left by 50 and 196, and replaced by 197" {
  (score, best) = each((50, 196), (196, 196), (197, 197))
  var bests = Bests { calm: 196 }
  expect bests.record(card_for(score, false)) == (score == 197)
  expect bests == Bests { calm: best }
}

test "the first score of each kind is a best, and leaves the other kind alone" {
  var bests = Bests()
  expect bests.record(card_for(200, true)) and bests == Bests { wriggly: 200 }
  expect bests.record(card_for(50, false)) and bests == Bests { calm: 50, wriggly: 200 }
}
