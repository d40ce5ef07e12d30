// The drops of tea that are seen to fall. They're only a show, and weigh nothing and wet nothing.
import shading { Vec2, random, sign, vec2 }
import ./dunes { Dunes }
import ./flow { gravity }
import ./layout { column_at, step_seconds }
import ./placement { Placement }
import ./tea { units_per_ml }

const drop_size = units_per_ml / 6

pub data Drop { at: Vec2, velocity: Vec2 }

// `slopped_for` is how many steps the tea has been slopping for without a break.
pub data Drops { falling: List<Drop> = [], slopped_for: Int = 0 }

pub fn Drops.is_slopping(self) -> Bool { @slopped_for > 0 }

// `spilt` is how much has been spilt in all, and `slopped` how much of that in this step.
pub fn Drops.step(edit self, spilt: Size, slopped: Int, cup: Placement, slope: F32, dunes: Dunes) {
  for edit drop in @falling {
    drop.velocity.y -= gravity * step_seconds
    drop.at += drop.velocity * step_seconds
  }

  @falling.retain(drop => drop.at.y > dunes.surface(column_at(drop.at.x)))
  @slopped_for = if slopped > 0 { @slopped_for + 1 } else { 0 }

  // Even the slightest slop begins with a drop. They go over the downhill side of the rim.
  if @slopped_for == 1 or spilt / drop_size > (spilt - slopped) / drop_size {
    (side, luck) = (sign(slope), random(spilt / drop_size))
    velocity = vec2(side * (8 + luck * 26), 20 + random(spilt / drop_size + 5000) * 70)
    @falling.push(Drop { at: cup.point(side * 14, 12), velocity })
  }
}
