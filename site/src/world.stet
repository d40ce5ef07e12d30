// The whole playground, moved on one step at a time. It holds nothing that's on the GPU.
import ./afternoon { Afternoon, is_held_level }
import ./balance { child_weight, turning_force }
import ./breeze { Breeze }
import ./dice { Dice }
import ./drops { Drops }
import ./flow { Flow, Surroundings }
import ./gust { Gust }
import ./layout {
  Child, Perch, Pivot, Shift, child_count, grains_per_child, plank_end, plank_start, step_seconds,
}
import ./row { Row }
import ./sand { Sand }
import ./seesaw { Seesaw, clears, clears_all, is_heavier_end_on_dune, lean_of }
import ./spade { Spade, Spot }
import ./tea { Tea, units_per_ml }
import ./teacher { Teacher }
import ./toddlers { Toddler }

// Once the toddlers and her cup are empty, they nap for this long, and the gust comes by itself.
const nap_seconds: F32 = 25

// The breeze gives the last of the toddlers' sand four seconds to land.
const landing_steps = 240

pub type Percent = Int where 0 <= it <= 100

// All that a person can do to the world.
pub type Command =
  | tickle(Child)
  | slide_teacher(Perch)
  | shift_pivot(Pivot)
  | dampen(Percent)
  | dig(Spot)
  | empty_bucket
  | sit_still(Bool)
  | wriggle(Bool)
  | start_again

// What has been asked for. The stand takes a moment to roll there, and the sand to soak or dry.
pub data Wishes {
  pivot: Pivot = 855,
  dampness: Percent = 30,
  sits_still: Bool = false,
  is_wriggly: Bool = false,
}

pub type World {
  pub readonly sand: Sand,
  pub readonly toddlers: List<Toddler>,
  pub readonly row: Row,
  pub readonly seesaw: Seesaw,
  pub readonly teacher: Teacher = Teacher {},
  pub readonly drops: Drops = Drops {},
  pub readonly spade: Spade = Spade(),
  pub readonly dampness: F32,
  pub readonly wishes: Wishes,
  pub readonly breeze: Breeze? = none,
  pub readonly gust: Gust? = none,
  pub readonly afternoon: Afternoon = Afternoon(false),
  steps_empty: Int = 0,
  napped_for: F32 = 0,
  steps: Int = 0,
  flow: Flow,
  dice: Dice,
}
  // Only a gust sends grains back to their toddlers.
  claim @gust is not none or @sand.is_windless()

  // Nothing holds a gust up. After 35 seconds it has left no dunes at all.
  claim if @gust is some(gust) and gust.age >= 35 * 60 { @sand.dunes.are_bare() }

  // The breeze only blows while she can't get her tea without it.
  claim @breeze is none or (@gust is none and is_tea_stranded(@sand, @teacher, @seesaw))

  // Once the gust is called, the spade has nothing to dig.
  claim @gust is none or @spade.asked.is_empty()

  // Until the gust, there's a report card just when her cup is empty.
  claim @gust is not none or (@afternoon.card is not none) == (@teacher.tea.in_cup == 0)

  // An afternoon isn't wriggly while the switch is off.
  claim @wishes.is_wriggly or not @afternoon.is_wriggly

  // Each toddler leaks its own sand.
  claim @toddlers.size == child_count and every k, toddler in @toddlers { toddler.child == k }

spec fn is_tea_stranded(sand: Sand, teacher: Teacher, seesaw: Seesaw) -> Bool {
  sand.are_toddlers_empty() and teacher.tea.in_cup > 0 and not seesaw.is_propped_level()
}

pub fn World.new(seed: u32) -> World {
  wishes = Wishes {}
  World {
    wishes,
    seesaw: Seesaw { pivot: wishes.pivot },
    dampness: F32(wishes.dampness) / 100,
    sand: Sand(),
    toddlers: List.filled_by(child_count, child => Toddler { child }),
    row: Row(seed +% 0x8000_0000),
    flow: Flow(seed),
    dice: Dice { seed: ~seed },
  }
}

pub fn World.time(self) -> F32 { F32(@steps) * step_seconds }

// The share of all the sand that's out of the toddlers.
pub fn World.share_fallen(self) -> F32 {
  1 - F32(@sand.pockets.sum()) / (child_count * grains_per_child)
}

// ## Commands

pub fn World.obey(edit self, command: Command) {
  // A command only asks. It takes a step to move the sand, the plank, the riders or the tea.
  claim identical(@row, old @row)
  claim identical(@sand, old @sand) and identical(@seesaw, old @seesaw)
  claim identical(@teacher.x, old @teacher.x) and identical(@teacher.tea, old @teacher.tea)
  claim @afternoon.card == old @afternoon.card
    and @afternoon.steps == old @afternoon.steps
    and @afternoon.level_steps == old @afternoon.level_steps
  claim (@gust is not none) == (old @gust is not none or command is :start_again)

  // A gust's time runs from when it's first called.
  claim if @gust is some(gust) { gust.age == ((old @gust)?.age else 0) }

  // A dig asks for one spadeful, however many are waiting, and no other command asks for any.
  claim if @gust is none {
    @spade.asked == if command is :dig(spot) { old @spade.asked + [spot] } else { old @spade.asked }
  }

  // Only the switch decides whether an afternoon is wriggly, and after ten seconds it's too late.
  claim command is :wriggle(_)
    or (@afternoon == old @afternoon and @wishes.is_wriggly == old @wishes.is_wriggly)
  claim if old @afternoon.steps > 10 * 60 and @afternoon.is_wriggly { old @afternoon.is_wriggly }

  @napped_for = 0
  match command {
    :tickle(child) => @toddlers[child].tickle()
    :slide_teacher(perch) => @teacher.slide_to(perch)
    :shift_pivot(pivot) => @wishes.pivot = pivot
    :dampen(percent) => @wishes.dampness = percent
    :dig(spot) => if @gust is none { @spade.ask(spot) }
    :empty_bucket => @teacher.is_emptying = true
    :sit_still(sits_still) => @wishes.sits_still = sits_still
    :wriggle(is_wriggly) => {
      @wishes.is_wriggly = is_wriggly
      @afternoon.follow_switch(is_wriggly)
    }
    :start_again => @call_gust()
  }
}

// ## A step

pub fn World.step(edit self) {
  // Until the gust, a child gets lighter by exactly what falls out, and never gets heavier.
  claim every child in 0..child_count {
    lost = child_weight(old @sand, child) - child_weight(@sand, child)
    lost == @sand.fallen(child) - (old @sand).fallen(child)
      and if old @gust is none { lost >= 0 } else { lost <= 0 }
  }

  // Until the gust, a grain in a dune keeps its place, color and tone unless it tumbles off the
  // top, and one that lands takes its tone from the shade, which follows the plank once a step.
  claim @flow.shade == (old @flow.shade).following(old @seesaw)
  claim if old @gust is none {
    @sand.dunes.keep_stripes_of(old @sand.dunes, @flow.shade.tone())
  }

  // The spade has one turn, at the digs that have been asked for, and none is left to dig again.
  claim Spade.step.calls.size == 1
  claim @spade.asked.is_empty()
  claim before Spade.step(spade, _, _) { spade.asked == old @spade.asked }

  // The plank is turned once, by the sand, the toddlers, the bucket and the pivot as they now are,
  // and by the teacher from where she sat before she shuffled.
  claim identical(
    @seesaw,
    turned(old @seesaw, @seesaw.pivot, @sand, @row.shift, (old @teacher).perch(), @teacher.tip),
  )

  // The plank ends up clear of the ground and the dunes.
  claim every column in plank_start..=plank_end {
    clears(@sand.dunes.heights, @seesaw.pivot, @seesaw.tilt, column)
  }

  // No sand at all stays in the plank. Any that it has just swung into is gone in the next step.
  claim every column in plank_start..=plank_end {
    clears_all(@sand.dunes.heights, @seesaw.pivot, @seesaw.tilt, column)
      or clears_all(@sand.dunes.heights, @seesaw.pivot, old @seesaw.tilt, column)
  }

  // Her cup is refilled when a gust ends. Otherwise, tea is only drunk while the plank is level on
  // a dune, and it slops once a step, by the plank's new tilt, until the gust is called.
  claim if old @gust is not none and @gust is none {
    @teacher.tea.in_cup == 250 * units_per_ml
  } else {
    before = old @teacher.tea
    @teacher.tea.drunk >= before.drunk
      and (@teacher.tea.drunk == before.drunk
        or is_level_on_dune(@seesaw, @sand, @row.shift, (old @teacher).perch(), @teacher.tip))
      and @teacher.tea.spilt - before.spilt
        == (if old @gust is none { before.slop_at(@seesaw.tilt) } else { 0 })
  }

  // Once the gust is called, nothing is counted or scored, and the next afternoon starts afresh.
  claim if old @gust is none {
    @afternoon.steps == old @afternoon.steps + 1
      and @afternoon.is_wriggly == old @afternoon.is_wriggly
      and @afternoon.level_steps
        == old @afternoon.level_steps + Int(is_held_level(@seesaw, @sand, @teacher.tea))
  } else if @gust is none {
    @afternoon.steps == 0 and @afternoon.level_steps == 0 and @afternoon.card is none
  } else {
    @afternoon == old @afternoon
  }

  // A card gives the figures of the step in which she finished, and doesn't change afterward.
  claim if @afternoon.card is some(card) {
    if old @afternoon.card is none {
      old @gust is none
        and old @teacher.tea.in_cup > 0
        and @teacher.tea.in_cup == 0
        and card.drunk == @teacher.tea.millilitres().drunk
        and card.seconds == @afternoon.level_steps / 60
        and card.is_wriggly == old @afternoon.is_wriggly
    } else {
      old @afternoon.card == card
    }
  }

  // The toddlers make for home when the switch is off or the gust has been called. Otherwise no
  // scoot begins on a plank that's propped level, or once they're all empty.
  claim if not @wishes.is_wriggly or old @gust is not none {
    @row.goal == 0 and @row.shift.abs() <= (old @row.shift).abs()
  } else if (old @seesaw).is_propped_level() or (old @sand).are_toddlers_empty() {
    @row.goal == old @row.goal
  }

  // A gust only comes by itself once the toddlers and her cup are empty, and it only ends once the
  // toddlers are full.
  claim if old @gust is none and @gust is not none {
    @sand.are_toddlers_empty() and @teacher.tea.in_cup == 0
  }

  claim if old @gust is not none { (@gust is none) == (@sand.pockets.sum() == 864_000) }

  // Each step of a gust counts toward its age, and no dune grows in it.
  claim if @gust is some(gust) { gust.age == ((old @gust)?.age else -1) + 1 }
  claim if old @gust is not none { @sand.dunes.wore_from(old @sand.dunes) }

  // Once the toddlers have been empty for four seconds, the breeze blows whenever she needs it, and
  // toward whichever end is now the heavier.
  claim @steps_empty
    == if @gust is none and @sand.are_toddlers_empty() { old @steps_empty + 1 } else { 0 }
  claim (@breeze is not none) == (@steps_empty > 240 and is_tea_stranded(@sand, @teacher, @seesaw))
  claim if @breeze is some(breeze) {
    (breeze.crest < @seesaw.pivot)
      == (turning_force(@sand, @row.shift, @seesaw.pivot, (old @teacher).perch(), @teacher.tip) < 0)
  }

  // World claims that there's only a breeze while she needs it, which this step may end. So the
  // breeze is taken out for its one puff, and mind_breeze decides afresh once all else has moved.
  breeze = @breeze.take()
  @steps += 1
  @seesaw.pivot += (@wishes.pivot - @seesaw.pivot).clamp(-4, 4)
  @dampness += (F32(@wishes.dampness) / 100 - @dampness).clamp(-0.01, 0.01)
  may_scoot = not @seesaw.is_propped_level() and not @sand.are_toddlers_empty()
  @row.step(@wishes.is_wriggly and @gust is none, may_scoot)
  @move_sand(breeze)

  moment = balance.moment(@sand, @row.shift, @seesaw.pivot, @teacher.perch(), @teacher.tip)
  unturned = @seesaw
  @seesaw.step(moment, @sand.dunes.heights, step_seconds)
  @sand.lift_sliding(x => @seesaw.top(x).y - unturned.top(x).y)
  @teacher.shuffle(lean_of(moment), @seesaw, @wishes.sits_still)
  spilt_before = @teacher.tea.spilt
  @teacher.mind_tea(@seesaw, @gust is not none)
  @drops.step(@teacher, spilt_before, @seesaw, @sand.dunes)
  if @gust is none { @afternoon.step(@seesaw, @sand, @teacher.tea) }
  @mind_nap()
  if @napped_for > nap_seconds { @call_gust() }
  if @gust is not none and @sand.are_toddlers_full() { @begin_next_afternoon() }
  @mind_breeze(moment)
}

spec fn turned(
  before: Seesaw,
  pivot: Pivot,
  sand: Sand,
  shift: Shift,
  teacher: Perch,
  tip: F32,
) -> Seesaw {
  var after = Seesaw { ..before, pivot }
  after.step(turning_force(sand, shift, pivot, teacher, tip), sand.dunes.heights, step_seconds)
  after
}

spec fn is_level_on_dune(
  seesaw: Seesaw,
  sand: Sand,
  shift: Shift,
  teacher: Perch,
  tip: F32,
) -> Bool {
  moment = turning_force(sand, shift, seesaw.pivot, teacher, tip)
  seesaw.tilt == 0 and is_heavier_end_on_dune(sand.dunes.heights, seesaw.pivot, moment)
}

// ## The end of an afternoon
// Once the toddlers and her cup are empty, they nap. The gust comes when the nap is over, or sooner
// if it's asked for, and blows until the toddlers are full. Then the next afternoon begins.

fn World.mind_nap(edit self) {
  is_all_done = @sand.are_toddlers_empty() and @teacher.tea.is_finished() and @teacher.sip == 0
  @napped_for = if is_all_done { @napped_for + step_seconds } else { 0 }
}

// A gust that's already blowing carries on.
fn World.call_gust(edit self) {
  @napped_for = 0
  @breeze = none
  @spade.forget()
  @gust = @gust else Gust {}
}

// The controls, the plank and the riders stay as they are.
fn World.begin_next_afternoon(edit self) {
  proved require @gust is not none and @sand.are_toddlers_full()

  @gust = none
  @teacher.tea = Tea()
  @afternoon = Afternoon(@wishes.is_wriggly)
}

// ## Moving the sand

fn World.mind_breeze(edit self, moment: Int) {
  @steps_empty = if @gust is none and @sand.are_toddlers_empty() { @steps_empty + 1 } else { 0 }
  if @steps_empty > landing_steps
      and not @teacher.tea.is_finished()
      and not @seesaw.is_propped_level() {
    @breeze = Breeze(@sand.dunes.heights, @seesaw.pivot, moment)
  }
}

fn World.move_sand(edit self, breeze: Breeze?) {
  proved require @breeze is none

  // All but the last of these claims are its share of World.step's. They let that proof go by a
  // summary. Without them it has to read all the code that moves grains, which is too much for it.
  claim identical(@seesaw, old @seesaw) and (@gust is none) == (old @gust is none)
  claim if @gust is some(gust) { gust.age == ((old @gust)?.age else -1) + 1 }
  claim @spade.asked.is_empty()
  claim identical(@row, old @row) and @afternoon == old @afternoon and @wishes == old @wishes
  claim identical(@teacher.x, old @teacher.x) and identical(@teacher.tea, old @teacher.tea)
  claim every child in 0..child_count {
    lost = (old @sand.pockets)[child] - @sand.pockets[child]
    if @gust is none { lost >= 0 } else { lost <= 0 }
  }

  claim @flow.shade == (old @flow.shade).following(@seesaw)
  claim if @gust is none {
    @sand.dunes.keep_stripes_of(old @sand.dunes, @flow.shade.tone())
  } else {
    @sand.dunes.wore_from(old @sand.dunes)
  }

  claim every column in 0..layout.column_count {
    @sand.dunes.heights[column] <= @seesaw.ceiling(column)
  }

  // The grains meet the plank and the bucket where they are, and a tipped bucket catches none.
  claim every Flow.step(_, _, around) returned _ {
    rim = @teacher.bucket(@seesaw).origin
    identical(around.seesaw, @seesaw)
      and identical(around.rim, rim)
      and around.is_bucket_upright == (@teacher.tip == 0)
  }

  time = @time()
  if edit @gust is some(gust) {
    gust.blow(edit @sand, edit @dice, @teacher.bucket(@seesaw).origin)
    for edit toddler in @toddlers { toddler.fill_up() }
  } else {
    for edit toddler in @toddlers {
      toddler.step(edit @sand, edit @dice, @row, @seesaw, time, @dampness)
    }
  }

  @teacher.mind_bucket(edit @sand, edit @dice, @seesaw)

  @flow.step(edit @sand, Surroundings {
    seesaw: @seesaw,
    shift: @row.shift,
    dampness: @dampness,
    rim: @teacher.bucket(@seesaw).origin,
    is_bucket_upright: @teacher.tip == 0,
    breeze,
    is_gusty: @gust is not none,
  })

  if breeze is some(blowing) { blowing.blow(edit @sand, edit @dice, @dampness) }
  @spade.step(edit @sand, edit @dice)
}
