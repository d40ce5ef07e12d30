import shading { Vec2, vec2 }
import ./art/bucket_art
import ./art/sand_art { Dot }
import ./sand { Motion }
import ./seesaw { Seesaw }
import ./teacher { Teacher }

// The first toddler sits at 406, and with the teacher at 1400 her bucket is at 1328. The first
// grain in it lies 25 to the left of that.
test "one grain weighs by its distance from the pivot, wherever it goes" {
  var sand = Sand()
  sand.leak(0, Motion { at: vec2(900.5, 300), velocity: Vec2.zero() })
  without = moment(sand, 0, 850, 1400, 0)
  expect moment(Sand(), 0, 850, 1400, 0) == without - 444

  sand.advance(0, (_, edit motion, _) => {
    motion.travel = :sliding
    :stays_loose
  })

  expect moment(sand, 0, 850, 1400, 0) == without + 50

  sand.advance(0, (_, edit _, _) => :lands_in_bucket)
  expect moment(sand, 0, 850, 1400, 0) == without + 453

  sand.pour(Motion { at: vec2(1328, 100), velocity: Vec2.zero() })
  sand.advance(0, (_, edit _, _) => :settles(1328))
  expect moment(sand, 0, 850, 1400, 0) == without
}

test "the riders' moment is what it comes to by hand" {
  // Nine toddlers of 208,000 grains sit 148 to the left on average.
  expect moment(Sand(), 0, 850, 1400, 0) == 480_000 * 550 - 9 * 208_000 * 148
}

test "a child gets lighter by exactly what falls out" (count: u8) {
  var sand = Sand()
  for _ in 0..Int(count) {
    sand.leak(5, Motion { at: Vec2.zero(), velocity: Vec2.zero() })
  }

  expect child_weight(sand, 5) == 208_000 - Int(count) and child_weight(sand, 4) == 208_000
}

// How much these grains add to the turning force by being in the bucket.
fn pull_of_bucket(grains: Int, pivot: Pivot, teacher: Teacher) -> Int {
  var sand = Sand()
  for _ in 0..grains {
    sand.leak(0, Motion { at: Vec2.zero(), velocity: Vec2.zero() })
  }

  without = moment(sand, 0, pivot, teacher.perch(), teacher.tip)
  sand.advance(0, (_, edit _, _) => :lands_in_bucket)
  moment(sand, 0, pivot, teacher.perch(), teacher.tip) - without
}

// How far from the pivot each grain in the bucket is drawn.
fn drawn_distances(grains: Size, pivot: Pivot, teacher: Teacher) -> List<F64> {
  var dots = List<Dot>()
  bucket_art.add_grains(edit dots, List.filled(grains, 0), teacher.bucket(Seesaw { pivot }))
  dots.map(dot => F64(dot.x) - F64(pivot))
}

test "the sand in a tipped bucket weighs where it's drawn" {
  teacher = Teacher { x: 1150, tip: 1 }
  weighed_at = F64(pull_of_bucket(4000, 980, teacher)) / 4000
  drawn_at = drawn_distances(4000, 980, teacher).sum() / 4000
  expect (weighed_at - drawn_at).abs() <= 0.5
}

type Bucketful = Int where 1 <= it <= 16_000

test "each grain in the bucket weighs where it's drawn, however she holds it" (
  grains: Bucketful,
  pivot: Pivot,
  perch: Perch,
  tip: u8,
) {
  set_time_limit(5m)
  teacher = Teacher { x: F32(perch), tip: F32(tip) / 255 }
  weighed_at = pull_of_bucket(grains, pivot, teacher) - pull_of_bucket(grains - 1, pivot, teacher)
  drawn_at = drawn_distances(grains, pivot, teacher)[grains - 1]
  expect (F64(weighed_at) - drawn_at).abs() <= 0.501
}

test "full toddlers who are 10 widths nearer to her weigh as her sliding out by 39 does" {
  expect moment(Sand(), 10, 855, 1440, 0) == moment(Sand(), 0, 855, 1479, 0)
  expect moment(Sand(), 10, 855, 1440, 0) == moment(Sand(), 0, 855, 1440, 0) + 18_720_000
}
