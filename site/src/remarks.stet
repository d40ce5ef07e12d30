// What the teacher says. It's also how the page tells a person what's going on.
import ./sand { bucket_capacity }
import ./world { World }

pub table Remark | words: Str {
  gust           | "Oh no. Not again."
  slopping       | "My tea! It's spilling!"
  breeze         | "What a helpful breeze!"
  nap            | "Shh. Nobody move."
  sipping        | "Ahh. Still warm."
  finished       | "That was a lovely cup of tea."
  propped        | "Is it… level?"
  emptying       | "Look out below!"
  overflowing    | "I need a bigger bucket."
  giggles        | "Who is tickling them?"
  stranded       | "Put me down, please!"
  dipping        | "Not in the bucket!"
  rising         | "Mind my tea!"
  greeting       | "Did everyone empty their pockets?"
}

// While the tea slops, she says so for three seconds at a time, in turns with any other remark.
const turn_steps = 180

pub fn remark_on(world: World) -> Remark? {
  other = other_remark(world)
  if not world.teacher.is_slopping() or other is some(:gust | :emptying) { return other }
  is_teas_turn = world.teacher.slopped_for / turn_steps % 2 == 0
  if is_teas_turn or other is none | some(:greeting) { :slopping } else { other }
}

fn other_remark(world: World) -> Remark? {
  (teacher, slope) = (world.teacher, world.seesaw.slope())
  if world.gust is not none { return :gust }
  if world.breeze is not none { return :breeze }
  if teacher.sip > 0 { return :sipping }
  if world.toddlers.all(toddler => toddler.drowsiness == 1) { return :nap }
  if teacher.tip > 0 { return :emptying }
  if world.toddlers.any(toddler => toddler.giggle > 0) { return :giggles }
  if world.sand.bucket.size == bucket_capacity { return :overflowing }
  if teacher.calm_for > 0.3 {
    return if teacher.tea.is_finished() { :finished } else { :propped }
  }

  if slope < -0.2 { return :stranded }
  if slope > 0.1 { return :dipping }
  if slope < -0.06 and not teacher.tea.is_finished() { return :rising }
  if world.share_fallen() < 0.02 { :greeting } else { none }
}
