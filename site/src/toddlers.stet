// What the toddlers do: swing their legs, giggle, doze off, and leak.
import shading { Vec2, direction, mix, random, saturate, sin, smoothstep, vec2 }
import ./dice { Dice }
import ./layout { Child, child_count, seat, step_seconds }
import ./placement { Placement, sides }
import ./row { Row }
import ./sand { Motion, Sand }
import ./seesaw { Seesaw }

pub const pocketful = 8000

// Grains a second from each boot, cuff and hood. Everyone trickles, and they take turns to gush,
// since nine equal streams would only mix into mud.
const trickle_rate: F32 = 56
const gush_rate: F32 = 560
const turn_seconds: F32 = 3.2

// A tickled child sheds this many grains from each side in a step.
const burst_size = 50

// `gush`, `giggle` and `drowsiness` run from 0.0 to 1.0. `unspilled` is how many grains tickling
// has shaken loose that have yet to fly out. `lean` runs from -1.0 to 1.0, the way of a scoot.
pub data Toddler {
  child: Child,
  gush: F32 = 0,
  giggle: F32 = 0,
  drowsiness: F32 = 0,
  unspilled: Int = 0,
  lean: F32 = 0,
}

// Where a toddler's parts are. Both the drawing and the sand go by this, so the sand comes out of
// the boots that are drawn.
pub data Pose { body: Placement, head: Placement, hands: [Vec2; 2], boots: [Placement; 2] }

pub fn Toddler.pose(self, row: Row, seesaw: Seesaw, time: F32) -> Pose {
  beat = time * (2.2 + random(@child) * 1.4) + F32(@child) * 2.1
  (alert, wriggle) = (1 - @drowsiness, sin(time * 21) * @giggle)
  seated = Placement { origin: seesaw.top(F32(seat(@child, row.shift))) }
  hop = if row.shift == row.goal { 0 } else { sin(time * 12).abs() * 6 }
  sway = seesaw.angle() * 0.7 + seesaw.spin * 0.8 + sin(beat * 0.4) * 0.04 + wriggle * 0.1
  body = seated.moved(0, wriggle.abs() * 5 + hop).turned(sway - @lean * 0.24)
  nod = (random(@child + 30) - 0.5) * 1.1 * @drowsiness
  head =
    body.moved(0, 52 - @drowsiness * 4).turned(sin(beat * 0.5) * 0.09 * alert + nod).moved(0, 20)

  excitement = max(@gush, @giggle)
  var hands = [Vec2.zero(); 2], boots = [seated; 2]
  for k, side in sides {
    raised = mix(-0.95 - @drowsiness * 0.4, 0.55, excitement)
      + sin(beat * 1.5 + side) * (0.1 + excitement * 0.35) * alert
    reach = direction(mix(raised, 0.6, saturate(@lean * side))) * 23
    hands[k] = body.point(side * (17 + reach.x), 41 + reach.y)
    kick = sin(beat + side * 1.4) * (0.25 + excitement * 0.3) * alert + wriggle * 0.4
    boots[k] =
      seated.moved(side * 11, -2).turned(kick + side * (0.1 + excitement * 0.25)).moved(0, -20)
  }

  Pose { body, head, hands, boots }
}

pub fn Toddler.tickle(edit self) {
  @giggle = 1
  @unspilled += pocketful
}

// Having sand blown down your hood tickles.
pub fn Toddler.fill_up(edit self) {
  self = Toddler { child: @child, giggle: min(@giggle + 0.03, 0.7) }
}

// Stepping four seats at a time visits all nine, and lays unlike colors on each other.
pub fn whose_turn(time: F32) -> Int {
  (time / turn_seconds).to_int_clamped(0, 1_000_000_000) * 4 % child_count
}

pub fn Toddler.step(
  edit self,
  edit sand: Sand,
  edit dice: Dice,
  row: Row,
  seesaw: Seesaw,
  time: F32,
  dampness: F32,
) {
  claim sand.leaked_from(old sand, @child)

  // It never waits to spill sand that it doesn't have.
  claim @unspilled <= sand.pockets[@child]

  is_empty = sand.pockets[@child] == 0
  is_gushing = whose_turn(time) == @child and not is_empty
  @gush = mix(@gush, if is_gushing { 1 } else { 0 }, 0.08)
  @giggle = if @unspilled > 0 { 1 } else { max(@giggle - step_seconds * 1.5, 0) }
  @drowsiness =
    saturate(@drowsiness + step_seconds * (if is_empty and @giggle == 0 { 0.2 } else { -3 }))

  @lean += (F32(row.heading()) - @lean).clamp(-0.1, 0.1)

  pose = @pose(row, seesaw, time)
  @leak(edit sand, edit dice, pose, time, mix(1, 0.55, dampness))
  @burst(edit sand, edit dice, pose, time)
  @unspilled = min(@unspilled, sand.pockets[@child])
}

fn Toddler.leak(self, edit sand: Sand, edit dice: Dice, pose: Pose, time: F32, runniness: F32) {
  claim sand.leaked_from(old sand, @child)

  grains = mix(trickle_rate, gush_rate, @gush) * runniness * step_seconds
  for spout in @spouts(pose, time) {
    for _ in 0..dice.round(grains) {
      sand.leak(@child, jostled(spout, edit dice, 2.5 + @gush * 14))
    }
  }
}

// Where sand leaves the hood, the cuffs and the boots, and how fast.
fn Toddler.spouts(self, pose: Pose, time: F32) -> List<Motion> {
  force = smoothstep(0, 1, @gush)
  slant: F32 = if @child % 2 == 0 { 1 } else { -1 }
  var spouts: List<Motion> = [
    Motion {
      at: pose.head.point(slant * mix(25, 0, force), mix(12, 28, force)),
      velocity: vec2(slant * 24, 10).mix(vec2(40 + sin(time * 2.3) * 130, 350), force),
    },
  ]
  for k, side in sides {
    outward = (pose.hands[k] - pose.body.point(0, 34)).normalize_or_zero()
    spouts.push(Motion { at: pose.hands[k], velocity: outward * mix(12, 190, force) })
    spouts.push(Motion {
      at: pose.boots[k].point(side * 7, 0),
      velocity: vec2(side, 0.6) * mix(16, 90, force),
    })
  }

  spouts
}

// Throws part of a tickled pocketful into the air.
fn Toddler.burst(edit self, edit sand: Sand, edit dice: Dice, pose: Pose, time: F32) {
  claim sand.leaked_from(old sand, @child)

  for side in sides {
    velocity = vec2(side * (130 + sin(time * 13) * 70), 400 + sin(time * 7) * 50)
    pocket = Motion { at: pose.body.point(side * 15, 18), velocity }
    for _ in 0..min(@unspilled, burst_size) {
      sand.leak(@child, jostled(pocket, edit dice, 40))
      @unspilled -= 1
    }
  }
}

// Each grain starts somewhere along its first step, or a jet would come out in beads.
fn jostled(spout: Motion, edit dice: Dice, wildness: F32) -> Motion {
  velocity = spout.velocity + dice.scatter(wildness)
  Motion { at: spout.at + dice.scatter(1.5) + velocity * (dice.roll() * step_seconds), velocity }
}
