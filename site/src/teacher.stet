// What the teacher does: shuffle along the plank, empty her bucket, and wait for a chance at her
// tea.
import shading { mix, saturate, sign, sin, smoothstep, vec2 }
import ./bucket { bucket_radius, tipped_rim }
import ./dice { Dice }
import ./layout { Perch, bucket_column, first_perch, last_perch, step_seconds }
import ./placement { Placement }
import ./sand { Motion, Sand, bucket_capacity }
import ./seesaw { Seesaw }
import ./tea { Tea }

// After she's been slid somewhere, she stays for this long before trying her own ideas.
const obedient_seconds: F32 = 6
const overflow_seconds: F32 = 2.5

// `felt_lean` is the imbalance that she has noticed so far, and `heading` is the way she's
// shuffling because of it. `tip` and `sip` run from 0.0 to 1.0, and say how far the bucket is
// tipped and how far the cup is raised. `slopped_for` is how many steps her tea has been slopping
// for without a break.
pub data Teacher {
  x: F32 = 1440,
  speed: F32 = 0,
  goal: F32 = 1440,
  obeys_for: F32 = 0,
  felt_lean: F32 = 0,
  heading: F32 = 1,
  overflowed_for: F32 = 0,
  is_emptying: Bool = false,
  tip: F32 = 0,
  calm_for: F32 = 0,
  sip: F32 = 0,
  tea: Tea = Tea(),
  slopped_for: Int = 0,
}

pub fn Teacher.perch(self) -> Perch { @x.round().to_int_clamped(first_perch, last_perch) }

pub fn Teacher.slide_to(edit self, perch: Perch) {
  (@goal, @obeys_for) = (F32(perch), obedient_seconds)
}

// `lean` is the slope that the plank is being pulled toward.
pub fn Teacher.shuffle(edit self, lean: F32, seesaw: Seesaw, sits_still: Bool) {
  @felt_lean = mix(@felt_lean, lean, step_seconds / 1.2)
  @obeys_for = max(@obeys_for - step_seconds, 0)
  if @obeys_for > 0 or sits_still {
    @speed = ((@goal - @x) * 12).clamp(-500, 500)
  } else {
    @speed = mix(@speed, @chosen_speed(lean, seesaw), 0.1)
    @goal = @x
  }

  @x = (@x + @speed * step_seconds).clamp(first_perch, last_perch)
}

// She notices late and corrects too far, which is what keeps the plank wobbling. Once she feels a
// dune hold it level, she has the sense to keep it leaning on that.
fn Teacher.chosen_speed(edit self, lean: F32, seesaw: Seesaw) -> F32 {
  if seesaw.is_propped_level() { return ((sign(lean) * 0.04 - lean) * 200).clamp(-30, 30) }
  if not (-0.06 < @felt_lean < 0.11) { @heading = -sign(@felt_lean) }
  @heading * (11 + max(@felt_lean.abs() - 0.13, 0) * 150)
}

// Where her parts are. Both the drawing and the drops of tea go by this.
pub data Pose { lap: Placement, body: Placement, head: Placement, cup: Placement }

// She gets along in little hops, and leans back against the slope to stay upright.
pub fn Teacher.pose(self, seesaw: Seesaw) -> Pose {
  hop = sin(@x * 0.35).abs() * min(@speed.abs() * 0.25, 4)
  lap = Placement { origin: seesaw.top(@x) }.turned(seesaw.angle()).moved(0, hop)
  body = lap.moved(0, 18).turned(seesaw.angle() * -1.7 + seesaw.spin * 0.8)
  head = body.moved(0, 78).turned(seesaw.angle() + @sip * 0.16).moved(0, 27)

  raised = smoothstep(0, 1, @sip)
  held_out = body.point(66, 62 + seesaw.slope().abs() * 190)
  cup = Placement { origin: held_out.mix(head.point(17, -19), raised) }
  Pose { lap, body, head, cup: cup.turned(raised * 0.55 + seesaw.spin) }
}

// The middle of the bucket's rim, which she holds level with the top of the plank.
pub fn Teacher.bucket(self, seesaw: Seesaw) -> Placement {
  tipped_rim(seesaw.top(F32(bucket_column(@perch())) + @x - @x.round()), @tip)
}

pub fn Teacher.mind_bucket(edit self, edit sand: Sand, edit dice: Dice, seesaw: Seesaw) {
  claim sand.pockets == old sand.pockets and identical(sand.dunes, old sand.dunes)
  claim if (old sand).is_windless() { sand.is_windless() }
  claim identical(@x, old @x) and identical(@tea, old @tea)

  is_full = sand.bucket.size == bucket_capacity
  @overflowed_for = if is_full { @overflowed_for + step_seconds } else { 0 }
  if @overflowed_for > overflow_seconds { @is_emptying = true }
  @tip = saturate(@tip + step_seconds * (if @is_emptying { 2.5 } else { -2.5 }))
  if @tip < 1 { return }

  lip = @bucket(seesaw).point(-bucket_radius, 0)
  for _ in 0..130 {
    sand.pour(Motion { at: lip + dice.scatter(6), velocity: vec2(-55, -40) + dice.scatter(30) })
  }

  if sand.bucket.is_empty() { @is_emptying = false }
}

pub fn Teacher.is_slopping(self) -> Bool { @slopped_for > 0 }

pub fn Teacher.mind_tea(edit self, seesaw: Seesaw, is_gusty: Bool) {
  // No tea is drunk unless the plank is dead level and resting on something.
  claim @tea.drunk == old @tea.drunk or (seesaw.tilt == 0 and seesaw.is_resting)

  // Drinking never adds to it.
  claim 0 <= @tea.in_cup <= old @tea.in_cup and @tea.drunk >= old @tea.drunk

  // It slops until the gust is called.
  claim @tea.spilt - old @tea.spilt == (if is_gusty { 0 } else { (old @tea).slop_at(seesaw.tilt) })

  spilt_before = @tea.spilt
  if not is_gusty { @tea.slop(seesaw) }
  @slopped_for = if @tea.spilt > spilt_before { @slopped_for + 1 } else { 0 }

  is_calm = seesaw.is_propped_level()
  @calm_for = if is_calm { @calm_for + step_seconds } else { 0 }
  @sip =
    saturate(@sip + step_seconds * (if @calm_for > 2 and not @tea.is_finished() { 1 } else { -3 }))
  if is_calm and @sip == 1 { @tea.drink() }
}
