// Draws the world, from far to near.
import browser
import graphics { Frame }
import shading { Camera2d, white }
import ../layout { grains_per_child }
import ../remarks { remark_on }
import ../world { World }
import ./bucket_art
import ./dune_art { DunePicture }
import ./playground_art { playground }
import ./sand_art
import ./seesaw_art
import ./shapes
import ./sketch { Sketch }
import ./sky { Sky }
import ./spade_art
import ./teacher_art
import ./toddler_art

pub fn draw(world: World, dunes: DunePicture, framing: Camera2d, canvas: HTMLCanvasElement) {
  frame = Frame.new(canvas)
  pixel_size = framing.size.x / F32(frame.width)
  sky = Sky(world.time(), world.share_fallen(), world.dampness)
  light = sky.light()
  frame.render_to_screen(white, (edit pass) => {
    pass.camera = framing
    pass.fill(pixel => sky.color_at(pixel.position_2d(), pixel_size))
    shapes.draw(edit pass, playground(sky, not world.spade.is_at_work()).shapes, light, pixel_size)
    dunes.draw(edit pass, light, world.dampness)
    shapes.draw(edit pass, seesaw_and_riders(world).shapes, light, pixel_size)
    sand_art.draw_dots(edit pass, grains(world), light, world.dampness, pixel_size)
    shapes.draw(edit pass, foreground(world).shapes, light, pixel_size)
  })
}

fn seesaw_and_riders(world: World) -> Sketch {
  var sketch = Sketch {}
  seesaw_art.add_plank(edit sketch, world.seesaw)
  seesaw_art.add_stand(edit sketch, world.seesaw, world.teacher.slopped_for)
  for toddler in world.toddlers {
    fullness = F32(world.sand.pockets[toddler.child]) / grains_per_child
    toddler_art.add_toddler(edit sketch, toddler, fullness, world.row, world.seesaw, world.time())
  }

  bucket_art.add_back(edit sketch, world.teacher.bucket(world.seesaw))
  teacher_art.add_teacher(edit sketch, world.teacher, remark_on(world), world.seesaw, world.time())
  sketch
}

fn grains(world: World) -> List<sand_art.Dot> {
  var dots = sand_art.loose_dots(world.sand.loose)
  bucket_art.add_grains(edit dots, world.sand.bucket, world.teacher.bucket(world.seesaw))
  dots
}

fn foreground(world: World) -> Sketch {
  var sketch = Sketch {}
  rim = world.teacher.bucket(world.seesaw)
  bucket_art.add_front(edit sketch, rim)
  for stroke in world.spade.strokes { spade_art.add_stroke(edit sketch, stroke, rim.origin) }
  toddler_art.add_arrows(edit sketch, world.row, world.seesaw, world.time())
  for drop in world.drops.falling { teacher_art.add_drop(edit sketch, drop) }
  sketch
}
