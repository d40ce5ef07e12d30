// What the page says about the world, in words and figures.
import ./balance { child_weight, grains_per_kilogram }
import ./layout { Child, Perch, child_count, first_perch, grains_per_child, last_perch }
import ./tea { Millilitres }
import ./world { Wishes, World }

pub data ChildReport { key child: Child, kilograms: Text, percent_full: Int }

// How many grains are in each place.
pub data Tally { pocketed: Int, loose: Int, in_bucket: Int, in_dunes: Int }

pub data Report {
  children: List<ChildReport>,
  tally: Tally,
  tea: Millilitres,
  seconds_level: Int,
  perch: Perch,
  wishes: Wishes,
}

pub fn Report.new(world: World) -> Report {
  claim result.tally.total() == 864_000
  claim result.tea.in_cup + result.tea.drunk + result.tea.spilt == 250

  sand = world.sand
  children = List.filled_by(child_count, child => ChildReport {
    child,
    kilograms: (F64(child_weight(sand, child)) / grains_per_kilogram).to_fixed(1),
    percent_full: sand.pockets[child] * 100 / grains_per_child,
  })

  tally = Tally {
    pocketed: sand.pockets.sum(),
    loose: sand.loose.size,
    in_bucket: sand.bucket.size,
    in_dunes: sand.dunes.heights.sum(),
  }

  // This is where she's heading, since a slider that showed where she is would lag behind its
  // thumb.
  perch = world.teacher.goal.round().to_int_clamped(first_perch, last_perch)
  Report {
    children,
    tally,
    tea: world.teacher.tea.millilitres(),
    seconds_level: world.afternoon.seconds_level(),
    perch,
    wishes: world.wishes,
  }
}

pub fn Tally.total(self) -> Int { @pocketed + @loose + @in_bucket + @in_dunes }
