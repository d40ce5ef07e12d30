test "left alone, the plank wobbles until the dunes prop it level and the tea is drunk" {
  set_time_limit(120s)
  var world = World(1), wobbles = 0, fullest_bucket = 0
  while world.teacher.tea > 0 and world.time() < 300 {
    was_down = world.seesaw.slope() > 0.03
    world.step()
    wobbles += Int(not was_down and world.seesaw.slope() > 0.03)
    fullest_bucket = max(fullest_bucket, world.sand.bucket.size)
  }

  expect world.teacher.tea == 0 and world.seesaw.tilt == 0
  expect wobbles >= 5 and fullest_bucket == 16_000
}
