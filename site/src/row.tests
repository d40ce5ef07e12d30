// A scoot that has begun, and how long it was shown for.
data Scoot { step: Int, from: Int, to: Int, warning: Int }

// Watches only where the row is and which way it's showing.
fn watch(edit row: Row, seconds: Int, may_begin: fn(Int) -> Bool) -> List<Scoot> {
  var scoots = List<Scoot>(), warning = 0
  for step in 1..=seconds * 60 {
    before = row
    row.step(true, may_begin(step))
    if before.shift == before.goal and row.shift != before.shift {
      expect row.shift - before.shift == before.heading() and may_begin(step)
      scoots.push(Scoot { step, from: before.shift, to: row.goal, warning })
    }

    warning = if row.shift == row.goal and row.heading() != 0 { warning + 1 } else { 0 }
  }

  scoots
}

test "they scoot every 8 to 14 seconds, by at least 10 widths, after a warning of 1.5" (seed: u32) {
  var row = Row(seed), last = Scoot { step: 0, from: 0, to: 0, warning: 0 }
  scoots = watch(edit row, 140, _ => true)
  expect scoots.size >= 10
  for scoot in scoots {
    expect 8 * 60 <= scoot.step - last.step <= 14 * 60 and scoot.warning == 90
    expect scoot.from == last.to and (scoot.to - scoot.from).abs() >= 10 and scoot.to.abs() <= 20
    last = scoot
  }
}

test "in time they try every place, and both short rests and long ones" {
  var row = Row(1)
  scoots = watch(edit row, 6000, _ => true)
  rests = List.filled_by(scoots.size - 1, k => scoots[k + 1].step - scoots[k].step)
  expect Set.of(scoots.map(scoot => scoot.to)).size == 41
  expect rests.any(rest => rest < 490) and rests.any(rest => rest > 830)
}

test "a scoot that's put off, however briefly, gets a whole warning" (seed: u32, gap: u8) {
  var row = Row(seed)
  scoots = watch(edit row, 100, step => step % (Int(gap) + 100) != 0)
  expect scoots.size >= 5 and scoots.all(scoot => scoot.warning == 90)
}

test "while no scoot may begin, they neither move nor show a way" {
  var row = Row(1)
  for _ in 0..60 * 60 {
    row.step(true, false)
    expect row.shift == 0 and row.heading() == 0
  }
}

test "with the switch off they go home at 8 widths a second, even on a propped plank" {
  var row = Row { ..Row(1), shift: -20, goal: -20 }
  may_begin = each(true, false)
  for shift in [-12, -4, 0, 0] {
    for _ in 0..60 { row.step(false, may_begin) }
    expect row.shift == shift
  }
}
