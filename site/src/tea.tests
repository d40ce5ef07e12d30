fn after_ten_seconds(take tea: Tea, tilt: Int) -> Tea {
  for _ in 0..600 { tea.slop(Seesaw { pivot: 860, tilt }) }
  tea
}

fn drunk_down_to(millilitres: Size) -> Tea {
  Tea { in_cup: millilitres * units_per_ml, drunk: (250 - millilitres) * units_per_ml }
}

test "ten seconds spill 2 ml a second for each 0.1 of slope beyond 0.05" {
  (tilt, spilt) = each((250_000, 40), (-150_000, 20), (50_000, 0), (-50_000, 0), (0, 0))
  tea = after_ten_seconds(Tea(), tilt)
  expect tea.spilt == spilt * units_per_ml
  expect tea.millilitres() == Millilitres { in_cup: 250 - spilt, drunk: 0, spilt }
}

test "it never slops below 50 ml" {
  expect after_ten_seconds(drunk_down_to(52), 250_000).in_cup == 50 * units_per_ml
  expect after_ten_seconds(drunk_down_to(30), 250_000) == drunk_down_to(30)
}

test "a full cup takes 16 seconds to drink" {
  var tea = Tea()
  for _ in 0..16 * 60 - 1 { tea.drink() }
  expect not tea.is_finished()
  tea.drink()
  expect tea.is_finished() and tea.millilitres().drunk == 250
}

test "the figures add up when both are on a half" {
  tea = Tea { in_cup: 0, drunk: 291 * units_per_ml / 2, spilt: 209 * units_per_ml / 2 }
  expect tea.millilitres() == Millilitres { in_cup: 0, drunk: 146, spilt: 104 }
}

test "the cup doesn't read 0 until it's empty" {
  tea = Tea { in_cup: 1, drunk: 145 * units_per_ml - 1, spilt: 105 * units_per_ml }
  expect tea.millilitres() == Millilitres { in_cup: 1, drunk: 144, spilt: 105 }
}
