// The whole playground, moved on one step at a time. It holds nothing that's on the GPU.
import ./balance
import ./dice { Dice }
import ./flow { Flow, Surroundings }
import ./layout { child_count, grains_per_child, step_seconds }
import ./sand { Sand }
import ./seesaw { Seesaw, lean_of }
import ./teacher { Teacher }
import ./toddlers { Toddler }

pub type World {
  pub readonly sand: Sand,
  pub readonly toddlers: List<Toddler>,
  pub readonly seesaw: Seesaw = Seesaw { pivot: 855 },
  pub readonly teacher: Teacher = Teacher {},
  pub readonly dampness: F32 = 0.3,
  steps: Int = 0,
  flow: Flow,
  dice: Dice,
}

pub fn World.new(seed: u32) -> World {
  World {
    sand: Sand(),
    toddlers: List.filled_by(child_count, child => Toddler { child }),
    flow: Flow(seed),
    dice: Dice { seed: ~seed },
  }
}

pub fn World.time(self) -> F32 { F32(@steps) * step_seconds }

// The share of all the sand that's out of the toddlers.
pub fn World.share_fallen(self) -> F32 {
  1 - F32(@sand.pockets.sum()) / (child_count * grains_per_child)
}

pub fn World.step(edit self) {
  @steps += 1
  @move_sand()

  moment = balance.moment(@sand, @seesaw.pivot, @teacher.perch())
  @seesaw.step(moment, @sand.dunes.heights, step_seconds)
  @teacher.shuffle(lean_of(moment), @seesaw, false)
  @teacher.mind_tea(@seesaw)
}

fn World.move_sand(edit self) {
  time = @time()
  for edit toddler in @toddlers {
    toddler.step(edit @sand, edit @dice, @seesaw, time, @dampness)
  }

  @teacher.mind_bucket(edit @sand, edit @dice, @seesaw)

  bucket_x = if @teacher.tip == 0 { some(@teacher.bucket(@seesaw).origin.x) } else { none }
  @flow.step(edit @sand, Surroundings { seesaw: @seesaw, dampness: @dampness, bucket_x })
}
