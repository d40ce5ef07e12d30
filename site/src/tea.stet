// Her tea, which is in the cup, drunk or spilt. Other modules can only move it through these
// methods, so they can't make any or lose any.
import ./seesaw { Seesaw }

// Tea is measured so finely that the sums are exact: a step slops one unit for each millionth of
// slope, which is 2 ml a second for each 0.1.
pub const units_per_ml = 3_000_000

const cupful = 250 * units_per_ml
const dregs = 50 * units_per_ml

// A cupful lasts her 16 seconds.
const mouthful = cupful / (16 * 60)

pub type Tea {
  pub readonly in_cup: Size = cupful,
  pub readonly drunk: Size = 0,
  pub readonly spilt: Size = 0,
}
  // Tea never appears or vanishes, and no more than 200 ml is ever spilt.
  claim @in_cup + @drunk + @spilt == 250 * units_per_ml
  claim @spilt <= 200 * units_per_ml

pub data Millilitres { in_cup: Int, drunk: Int, spilt: Int }

pub fn Tea.new() -> Tea {
  claim result.in_cup == 250 * units_per_ml

  Tea {}
}

pub fn Tea.is_finished(self) -> Bool { @in_cup == 0 }

// A sixtieth of 2 ml for each 0.1 of slope beyond 0.05, or else whatever there is above 50 ml.
pub spec fn Tea.slop_at(self, tilt: Int) -> Int {
  due = 2 * units_per_ml * max(tilt.abs() - 50_000, 0) / 100_000 / 60
  min(due, max(@in_cup - 50 * units_per_ml, 0))
}

// One step's slopping.
pub fn Tea.slop(edit self, seesaw: Seesaw) {
  claim @spilt == old @spilt + (old self).slop_at(seesaw.tilt) and @drunk == old @drunk

  // It never slops below 50 ml, or at all if there's less than that.
  claim @in_cup >= min(old @in_cup, 50 * units_per_ml)

  lost = min(seesaw.excess_tilt(), max(@in_cup - dregs, 0))
  @in_cup -= lost
  @spilt += lost
}

// One step's drinking.
pub fn Tea.drink(edit self) {
  claim @spilt == old @spilt
  claim (@drunk - old @drunk) * 16 * 60 == min(250 * units_per_ml, old @in_cup * 16 * 60)

  swallowed = min(mouthful, @in_cup)
  @in_cup -= swallowed
  @drunk += swallowed
}

// What's drunk and what's spilt are each rounded to the nearest, and the cup gets the rest. Their
// halves go opposite ways, or an empty cup could be left with -1. The last drop in the cup
// counts as a whole millilitre, since she may have to wait for it.
pub fn Tea.millilitres(self) -> Millilitres {
  claim result.in_cup + result.drunk + result.spilt == 250
  claim result.in_cup >= 0 and result.drunk >= 0 and 0 <= result.spilt <= 200
  claim (result.drunk * units_per_ml - @drunk).abs() <= units_per_ml / 2 or result.in_cup == 1
  claim (result.spilt * units_per_ml - @spilt).abs() <= units_per_ml / 2
  claim (result.in_cup * units_per_ml - @in_cup).abs() <= units_per_ml
  claim (result.in_cup == 0) == (@in_cup == 0)

  spilt = (@spilt + units_per_ml / 2 - 1) / units_per_ml
  drunk = min((@drunk + units_per_ml / 2) / units_per_ml, 250 - spilt - Int(@in_cup > 0))
  Millilitres { in_cup: 250 - drunk - spilt, drunk, spilt }
}
