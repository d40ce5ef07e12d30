// Keeps the score of one afternoon, which runs from the end of one gust until the next is called.
import ./sand { Sand }
import ./seesaw { Seesaw }
import ./tea { Tea }

// The switch for wriggly toddlers can be turned on this late, and still count.
const grace_steps = 10 * 60

// Only an afternoon can write a report card.
pub type Card {
  pub readonly drunk: Size,
  pub readonly seconds: Size,
  pub readonly is_wriggly: Bool,
}

pub fn Card.score(self) -> Int { @drunk + @seconds }

pub fn Card.stars(self) -> Int {
  claim result == 1 + Int(@drunk + @seconds >= 270) + Int(@drunk + @seconds >= 360)

  if @score() >= 360 { 3 } else if @score() >= 270 { 2 } else { 1 }
}

// `is_wriggly` says that the switch is on, and has been ever since the tenth second.
pub type Afternoon {
  pub readonly steps: Size = 0,
  pub readonly is_wriggly: Bool,
  pub readonly level_steps: Size = 0,
  pub readonly card: Card? = none,
}

pub fn Afternoon.new(is_wriggly: Bool) -> Afternoon { Afternoon { is_wriggly } }

pub fn Afternoon.follow_switch(edit self, is_on: Bool) {
  @is_wriggly = is_on and (@is_wriggly or @steps <= grace_steps)
}

pub fn Afternoon.seconds_level(self) -> Size { @level_steps / 60 }

// It's worded apart from the code below, so that one slip can't change both.
pub spec fn is_held_level(seesaw: Seesaw, sand: Sand, tea: Tea) -> Bool {
  -50_000 <= seesaw.tilt <= 50_000
    and not seesaw.is_resting
    and sand.pockets.sum() > 0
    and tea.in_cup > 0
}

pub fn Afternoon.step(edit self, seesaw: Seesaw, sand: Sand, tea: Tea) {
  @steps += 1
  has_sand = not sand.are_toddlers_empty()
  if seesaw.excess_tilt() == 0 and not seesaw.is_resting and has_sand and not tea.is_finished() {
    @level_steps += 1
  }

  if tea.is_finished() and @card is none {
    @card = Card {
      drunk: tea.millilitres().drunk,
      seconds: @seconds_level(),
      is_wriggly: @is_wriggly,
    }
  }
}
