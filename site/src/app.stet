// The page: it steps the world 60 times a second, and draws it on each frame.
import browser
import gpu
import graphics
import ./art/dune_art { DunePicture }
import ./art/scene
import ./layout { step_seconds }
import ./world { World }

var screen: HTMLCanvasElement? = none
var has_gpu: Bool? = none

// A browser may take its GPU away, as after a long sleep, and then have none for a while.
task find_gpu {
  loop {
    @has_gpu = await gpu.start()
    if @has_gpu == true {
      await gpu.lost()
      @has_gpu = none
    }

    await sleep(2s)
  }
}

// The world waits while there's no GPU, and then carries on from where it was.
task play {
  var world = World(u32(Random.below(1 << 32))), dunes = DunePicture()
  var last_frame = await Window.next_frame(), unspent = step_seconds / 4
  loop {
    now = await Window.next_frame()

    // Steps are all the same length. A hidden tab gets no frames, so the gap is limited.
    unspent = min(unspent + F32(now - last_frame) / 1000, 4.25 * step_seconds)
    last_frame = now
    if @has_gpu != true { continue }
    canvas = @screen else continue

    while unspent >= step_seconds {
      world.step()
      unspent -= step_seconds
    }

    graphics.resize_to_display(canvas)
    dunes.update(world.sand.dunes)
    scene.draw(world, dunes, canvas)
  }
}

view Page() {
  <main>
    <canvas
      role="img"
      aria-label="Nine toddlers leak coloured sand on a seesaw, and it builds striped dunes below. Their teacher sits at the far end, with a bucket and a cup of tea."
      on.mount={@screen = element}
    ></canvas>
    if @has_gpu == false { <p role="alert">"This page needs WebGPU."</p> }
  </main>
}
