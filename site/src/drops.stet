// The drops of tea that are seen to fall. They're only a show, and weigh nothing and wet nothing.
import shading { Vec2, random, sign, vec2 }
import ./dunes { Dunes }
import ./layout { column_at, gravity, step_seconds }
import ./seesaw { Seesaw }
import ./tea { units_per_ml }
import ./teacher { Teacher }

const drop_size = units_per_ml / 6

pub data Drop { at: Vec2, velocity: Vec2 }

pub data Drops { falling: List<Drop> = [] }

pub fn Drops.step(edit self, teacher: Teacher, spilt_before: Size, seesaw: Seesaw, dunes: Dunes) {
  for edit drop in @falling {
    drop.velocity.y -= gravity * step_seconds
    drop.at += drop.velocity * step_seconds
  }

  @falling.retain(drop => drop.at.y > dunes.surface(column_at(drop.at.x)))

  // Even the slightest slop begins with a drop. They go over the downhill side of the rim.
  spilt = teacher.tea.spilt
  if teacher.slopped_for == 1 or spilt / drop_size > spilt_before / drop_size {
    (side, luck) = (sign(seesaw.slope()), random(spilt / drop_size))
    velocity = vec2(side * (8 + luck * 26), 20 + random(spilt / drop_size + 5000) * 70)
    @falling.push(Drop { at: teacher.pose(seesaw).cup.point(side * 14, 12), velocity })
  }
}
