// Draws the world, from far to near.
import browser
import graphics { Frame }
import shading { srgb, white }
import ../camera
import ../layout { grains_per_child }
import ../world { World }
import ./dune_art { DunePicture }
import ./sand_art
import ./seesaw_art
import ./shapes
import ./sketch { Sketch }
import ./toddler_art

pub fn draw(world: World, dunes: DunePicture, canvas: HTMLCanvasElement) {
  frame = Frame.new(canvas)
  framing = camera.framing(F32(frame.width) / F32(frame.height))
  pixel_size = framing.size.x / F32(frame.width)
  light = white
  frame.render_to_screen(srgb(0xbfe4f5), (edit pass) => {
    pass.camera = framing
    dunes.draw(edit pass, light, world.dampness)
    shapes.draw(edit pass, seesaw_and_riders(world).shapes, light, pixel_size)
    sand_art.draw_dots(
      edit pass,
      sand_art.loose_dots(world.sand.loose),
      light,
      world.dampness,
      pixel_size,
    )
  })
}

fn seesaw_and_riders(world: World) -> Sketch {
  var sketch = Sketch {}
  seesaw_art.add_plank(edit sketch, world.seesaw)
  seesaw_art.add_stand(edit sketch, world.seesaw)
  for toddler in world.toddlers {
    fullness = F32(world.sand.pockets[toddler.child]) / grains_per_child
    toddler_art.add_toddler(edit sketch, toddler, fullness, world.seesaw, world.time())
  }

  sketch
}
