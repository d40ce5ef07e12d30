import ./helpers { run_until }
import ./world { steps_taken }

fn is_saying(world: World, words: Str) -> Bool { remark_on(world)?.words == words }

test "left alone, she remarks on the bucket, and then on the level plank, her tea and the nap" {
  set_time_limit(20m)
  var world = World(1)
  run_until(edit world, 60, now => now.sand.bucket.size == 16_000)
  expect steps_taken(world) == 3040 and is_saying(world, "I need a bigger bucket.")
  run_until(edit world, 5, now => now.teacher.tip > 0)
  expect steps_taken(world) == 3191 and is_saying(world, "Look out below!")

  for (words, step) in [
    ("Is it… level?", 8514),
    ("Ahh. Still warm.", 8617),
    ("That was a lovely cup of tea.", 9253),
    ("Shh. Nobody move.", 12_364),
  ] {
    run_until(edit world, 100, now => is_saying(now, words))
    expect steps_taken(world) == step
  }
}
