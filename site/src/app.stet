// The page: it passes input to the world, steps it 60 times a second, and draws it on each frame.
import browser
import gpu
import graphics
import shading { Camera2d, Vec2, vec2 }
import ./art/dune_art { DunePicture }
import ./art/scene
import ./camera
import ./hand { Gesture, Hand, Target }
import ./layout { step_seconds }
import ./remarks { Remark, remark_on }
import ./report { Report }
import ./scoreboard { Scoreboard }
import ./tray { Tray }
import ./world { Command, World }

var screen: HTMLCanvasElement? = none
var has_gpu: Bool? = none
var pointed_at: Target? = none
var report = Report(World(0))
var bubble: Bubble? = none

// These wait for the next frame, so that even a tap that's shorter than a frame is felt.
var touches: List<Touch> = []
var commands: List<Command> = []

// Each `uv` runs from (0, 0) to (1, 1) across the canvas.
data Touch { pointer: Int, gesture: Gesture, uv: Vec2 }
data Bubble { remark: Remark, uv: Vec2, is_see_through: Bool }

fn touch(event: PointerEvent, gesture: Gesture) {
  uv = vec2(F32(event.x / max(event.width, 1.0)), F32(event.y / max(event.height, 1.0)))
  @touches.push(Touch { pointer: event.id, gesture, uv })
}

// The mouse and each finger have a hand of their own, for as long as they're on the canvas.
fn pass_on_input(edit world: World, edit hands: Map<Int, Hand>, framing: Camera2d) {
  for command in replace(edit @commands, []) { world.obey(command) }
  for Touch { pointer, gesture, uv } in replace(edit @touches, []) {
    edit hand = hands.get_or_insert(pointer, Hand())
    if hand.follow(gesture, camera.to_world(framing, uv), world) is some(command) {
      world.obey(command)
    }

    if gesture == :leave { _ = hands.swap_remove(pointer) }
  }

  @pointed_at = none
  for _, hand in hands {
    if hand.pull() is some(command) { world.obey(command) }
    if @pointed_at is none { @pointed_at = hand.target(world) }
  }
}

fn bubble_for(world: World, framing: Camera2d) -> Bubble? {
  beside_head = world.seesaw.top(world.teacher.x) + vec2(-44, 150)
  Bubble {
    remark: try remark_on(world),
    uv: camera.to_canvas(framing, beside_head),
    is_see_through: world.spade.is_at_work(),
  }
}

// A browser may take its GPU away, as after a long sleep, and then have none for a while.
task find_gpu {
  loop {
    @has_gpu = await gpu.start()
    if @has_gpu == true {
      await gpu.lost()
      @has_gpu = none
    }

    await sleep(2s)
  }
}

// The world waits while there's no GPU, and then carries on from where it was.
task play {
  var world = World(u32(Random.below(1 << 32))), dunes = DunePicture()
  var hands = Map<Int, Hand>()
  var last_frame = await Window.next_frame(), unspent = step_seconds / 4
  loop {
    now = await Window.next_frame()

    // Steps are all the same length. A hidden tab gets no frames, so the gap is limited.
    unspent = min(unspent + F32(now - last_frame) / 1000, 4.25 * step_seconds)
    last_frame = now
    if @has_gpu != true {
      // With no picture, there's nothing to touch or to keep hold of.
      @touches.clear()
      hands.clear()
      continue
    }

    canvas = @screen else continue

    graphics.resize_to_display(canvas)
    framing = camera.framing(F32(max(canvas.width, 1)) / F32(max(canvas.height, 1)))
    pass_on_input(edit world, edit hands, framing)
    while unspent >= step_seconds {
      world.step()
      unspent -= step_seconds
    }

    dunes.update(world.sand.dunes)
    scene.draw(world, dunes, framing, canvas)
    @report = Report(world)
    scoreboard.follow(world.afternoon.card)
    @bubble = bubble_for(world, framing)
  }
}

view Page() {
  <main class="light">
    <Stage/>
    if @has_gpu != false {
      <Tray report={@report} on.command={@commands.push(value)}/>
    }
  </main>
}

view Stage() {
  <div class="stage">
    <canvas
      role="img"
      aria-label="Nine toddlers leak coloured sand on a seesaw, and it builds striped dunes below. Their teacher sits at the far end, with a bucket and a cup of tea."
      on.mount={@screen = element}
      class.can-drag={@pointed_at is some(:teacher | :stand)}
      class.can-press={@pointed_at is some(:toddler(_) | :bucket | :dune)}
      on.pointerdown={if event.button == 0 { touch(event, :press) }}
      on.pointermove={touch(event, :move)}
      on.pointerup={touch(event, :release)}
      on.pointercancel={touch(event, :leave)}
      on.pointerleave={touch(event, :leave)}
    ></canvas>
    <div class="sky">
      <hgroup>
        <h1>"Nine Toddlers Full of Sand"</h1>
        if @has_gpu == false {
          <p role="alert">"This page needs WebGPU."</p>
        } else {
          <p>"Tickle toddlers, dig dunes, drag teacher or stand."</p>
        }
      </hgroup>
      if @has_gpu != false { <Scoreboard report={@report}/> }
    </div>
    if @bubble is some(Bubble { remark, uv, is_see_through }) {
      <p
        class="remark"
        class.see-through={is_see_through}
        style.--across="{uv.x * 100}cqw"
        style.--down="{uv.y * 100}cqh"
      >
        {remark.words}
      </p>
    }
  </div>
}
