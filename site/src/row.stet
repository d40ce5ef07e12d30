// Where the row of toddlers is on the plank, and how it scoots along when they're wriggly.
import ./dice { Dice }
import ./layout { Shift, most_shift }

// These are in steps. A rest runs from the start of one scoot to the start of the next.
const warning_steps = 90
const shortest_rest = 8 * 60
const longest_rest = 14 * 60

const widths_a_second = 8
const least_scoot = 10

// `shift` moves by whole widths, so that they weigh just where they're drawn. `goal` is where
// they're going, and `plan` is where they're showing that they'll go next, in `wait` steps.
// `stride` is how long they have to pause before the next width, in eighths of a step.
pub type Row {
  pub readonly shift: Shift = 0,
  pub readonly goal: Shift = 0,
  pub readonly plan: Shift? = none,
  wait: Int,
  stride: Int = 0,
  dice: Dice,
}
  claim 0 < @wait <= longest_rest and -widths_a_second < @stride <= 60 - widths_a_second

  // They show which way just in the last second and a half, for a place at least 10 widths away.
  claim (@plan is not none) == (@wait <= 90)
  claim if @plan is some(place) { (place - @shift).abs() >= 10 }

  // A scoot is over before they show the next.
  claim @shift == @goal or (@goal - @shift).abs() * 60 + @stride <= (@wait - 90) * widths_a_second

// It has dice of its own, so that it doesn't change the sand's luck.
pub fn Row.new(seed: u32) -> Row {
  var dice = Dice { seed }
  wait = new_rest(edit dice)
  Row { wait, dice }
}

// The way that they're going or about to go, which is 1 toward the teacher, -1 away, or else 0.
pub fn Row.heading(self) -> Int { ((@plan else @goal) - @shift).clamp(-1, 1) }

pub fn Row.step(edit self, is_wriggly: Bool, may_begin: Bool) {
  // They never jump, overshoot or go the wrong way.
  claim (@shift - old @shift).abs() <= 1
  claim old @shift <= @shift <= @goal or @goal <= @shift <= old @shift

  // With the switch off they make for home. Otherwise a scoot only begins when it may, at the end
  // of its warning, and to the place that was shown.
  claim if not is_wriggly { @goal == 0 and @plan is none }
  claim if is_wriggly {
    (@goal != old @goal) == (may_begin and old @wait == 1)
      and (@goal == old @goal or (old @plan == @goal and 8 * 60 <= @wait <= 14 * 60))
  }

  // The wait is never cut short, and only lengthened while no scoot may begin.
  claim if is_wriggly and @goal == old @goal {
    if may_begin { @wait == old @wait - 1 } else { @wait >= old @wait - 1 and @plan is none }
  }

  if not is_wriggly {
    (@goal, @plan, @wait) = (0, none, new_rest(edit @dice))
  } else if not may_begin {
    // A scoot that's put off gets a whole new warning.
    (@plan, @wait) = (none, max(@wait - 1, warning_steps + 1))
  } else {
    @wait -= 1
    if @wait == warning_steps { @plan = new_place(edit @dice, @goal) }
    if @wait == 0 and @plan is some(place) {
      (@goal, @plan, @wait) = (place, none, new_rest(edit @dice))
    }
  }

  if @stride <= 0 and @shift != @goal {
    @shift += (@goal - @shift).clamp(-1, 1)
    @stride += 60
  }

  @stride = if @stride > 0 { @stride - widths_a_second } else { 0 }
}

fn new_rest(edit dice: Dice) -> Int { dice.between(shortest_rest, longest_rest) }

// Each place that's far enough away is as likely as any other.
fn new_place(edit dice: Dice, from: Shift) -> Shift {
  on_left = max(from - least_scoot + most_shift + 1, 0)
  on_right = max(most_shift - from - least_scoot + 1, 0)
  pick = dice.between(0, on_left + on_right - 1)
  if pick < on_left { pick - most_shift } else { most_shift - (pick - on_left) }
}
