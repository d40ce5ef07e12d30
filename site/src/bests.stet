// The best scores. Other modules can only raise one, and only with a report card.
import json { Json }
import ./afternoon { Card }

pub type Bests { pub readonly calm: Size? = none, pub readonly wriggly: Size? = none }
pub Bests is Json

pub fn Bests.new() -> Bests { Bests {} }

pub fn Bests.of_kind(self, is_wriggly: Bool) -> Size? {
  if is_wriggly { @wriggly } else { @calm }
}

// Returns whether the card is a new best.
pub fn Bests.record(edit self, card: Card) -> Bool {
  spec score = card.drunk + card.seconds
  spec best = if card.is_wriggly { old @wriggly } else { old @calm }
  claim result == (score > (best else -1))
  claim @calm == (if result and not card.is_wriggly { some(score) } else { old @calm })
  claim @wriggly == (if result and card.is_wriggly { some(score) } else { old @wriggly })
  claim @are_at_least(old self)

  if @of_kind(card.is_wriggly) is some(to_beat) and card.score() <= to_beat { return false }
  if card.is_wriggly { @wriggly = card.score() } else { @calm = card.score() }
  true
}

// The better of each kind.
pub fn Bests.merged(self, other: Bests) -> Bests {
  claim result.are_at_least(self) and result.are_at_least(other)
  claim result.calm == @calm or result.calm == other.calm
  claim result.wriggly == @wriggly or result.wriggly == other.wriggly

  Bests { calm: better(@calm, other.calm), wriggly: better(@wriggly, other.wriggly) }
}

fn better(one: Size?, other: Size?) -> Size? { max(one else return other, other else 0) }

spec fn Bests.are_at_least(self, other: Bests) -> Bool {
  (@calm else -1) >= (other.calm else -1) and (@wriggly else -1) >= (other.wriggly else -1)
}
