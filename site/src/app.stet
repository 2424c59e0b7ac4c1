// The page: it steps the world, and draws it on each frame.
import browser
import gpu
import graphics
import widgets/dialog
import widgets/toasts
import widgets/tooltips
import ./art/picture
import ./art/stage
import ./controls { pointer_of }
import ./hands
import ./keeping/comeback
import ./keeping/cupboard
import ./keeping/panel { ShelfPanel }
import ./keeping/shelving
import ./keys
import ./narrator { Report }
import ./tags { Label }
import ./taps
import ./toolbar { Toolbar }
import ./world { World, first_seed }

// An attic on the shelf changes or goes only when someone has agreed to lose that very one.
claim never uses Storage.set_file except [cupboard.put, cupboard.remove]
claim before cupboard.remove(row) { shelving.agrees_to_remove(row) returned true }

claim before cupboard.put(_, _, _, agreed) {
  if agreed is some(row) { shelving.agrees_to_replace(row) returned true }
}

// Frames that come further apart than this slow the world down, so that it never jumps.
const longest_frame = 0.25

// A small GPU would be slow to draw more than this.
const most_pixels = 3_500_000

// The captions change no more often than this, in milliseconds, so that they can be read.
const report_gap = 500.0

var report = Report {}
var finding: Text? = none
var labels: List<Label> = []
var screen: HTMLCanvasElement? = none
var has_gpu: Bool? = none

// A browser may take its GPU away, as after a long sleep, and then have none for a while.
task find_gpu {
  loop {
    @has_gpu = await gpu.start()
    if @has_gpu == true {
      await gpu.lost()
      @has_gpu = none
    }

    await sleep(2s)
  }
}

// The world keeps nothing on the GPU, so a child's nest outlasts the loss of one.
task play {
  run while @screen is some(canvas)

  var last_frame = await Window.next_frame()
  graphics.resize_to_display(canvas, most_pixels)
  var world = first_attic(aspect_of(canvas))
  var last_report = last_frame - report_gap
  loop {
    frame = await next_frame_or_leaving()
    graphics.resize_to_display(canvas, most_pixels)
    if hands.apply(edit world, aspect_of(canvas)) == :touched { comeback.note_touch() }

    // With no frame, the page is being hidden or closed.
    now = frame else {
      comeback.keep_at_once(world)
      continue
    }

    comeback.keep_up(world, hands.pace())
    seconds = F32(min((now - last_frame) / 1000.0, longest_frame)) * F32(hands.pace())
    last_frame = now
    if @has_gpu != true { continue }

    world.step(seconds)
    if seconds > 0 { comeback.note_time_passing() }
    camera = stage.framing(world.size, aspect_of(canvas))
    look = hands.look(world, camera)
    picture.draw(world, look, canvas)
    @finding = look.lens?.origin?.caption()
    @labels = tags.labels(world, look, camera.top_left, F32(canvas.client_width) / camera.size.x)
    if now - last_report >= report_gap { (@report, last_report) = (narrator.report(world), now) }
  }
}

fn first_attic(aspect: F32) -> World {
  attic = comeback.open_last_attic() else {
    comeback.forget_last_touch()
    return World.furnished(aspect, first_seed)
  }

  controls.welcome(attic)
  attic
}

// The time of the next frame, or none if the page is being hidden or closed, and may get no more.
fn next_frame_or_leaving() -> F64? {
  await race(
    () => some(await Window.next_frame()),
    () => {
      await Window.wait_for(["visibilitychange", "pagehide"])
      none
    },
  )
}

fn aspect_of(canvas: HTMLCanvasElement) -> F32 {
  F32(max(canvas.width, 1)) / F32(max(canvas.height, 1))
}

view Page() {
  <main class="dark" on.mount={taps.listen()}>
    <div class="attic">
      <canvas
        id="picture"
        class="tool-{controls.tool.name}"
        role="application"
        tabindex="0"
        aria-describedby="keys"
        aria-label="A wasps' nest of colored paper, cut open to show its combs."
        on.mount={@screen = element}
        on.pointerdown={if event.button == 0 { controls.press(pointer_of(event)) }}
        on.pointermove={controls.move(pointer_of(event))}
        on.pointerup={controls.release(pointer_of(event))}
        on.pointercancel={controls.leave(event.id)}
        on.pointerleave={controls.leave(event.id)}
        on.keydown={keys.key_down(event)}
        on.keyup={keys.key_up(event)}
        on.blur={keys.leave()}
      ></canvas>
      if @has_gpu == true {
        for label in @labels { <NestTag label={label}/> }
      }
      if keys.tool is some(:paper | :rafter) {
        <div
          class="key-pointer"
          style.left="{keys.at.x * 100}%"
          style.top="{keys.at.y * 100}%"
        ></div>
      }
      <p id="keys" class="keys">
        "Arrow keys point, and Shift makes small steps. Hold Space to press. Escape stops."
      </p>
      <div class="welcome" role="status">
        if controls.is_welcoming and @has_gpu != false { <Welcome/> }
      </div>
      if @has_gpu == false {
        <p class="no-gpu" role="alert">"This page needs a browser that has WebGPU."</p>
      }
    </div>
    <Toolbar report={@report}>
      if @has_gpu != false { <p class="hint">{@finding else controls.tool.hint}</p> }
    </Toolbar>
    if shelving.in_hand is not none { <ShelfPanel/> }
    <dialog.ConfirmDialog/>
    <tooltips.Tooltips/>
    <toasts.ToastList/>
  </main>
}

view Welcome() {
  <p>"Here is your attic, as you left it."</p>
  <button
    class="primary"
    on.click={
      controls.carry_on()

      // A click that the page made took no focus, and giving it would bring up the keys' help.
      if browser.event_of(event.handle)?.is_trusted != false { Window.focus("picture") }
    }
  >
    "Carry on"
  </button>
}

view NestTag(label: Label) {
  <div
    class="tag"
    role="img"
    aria-label="Nest {label.number}"
    style.left="{label.corner.x}px"
    style.top="{label.corner.y}px"
    style.font-size="{label.width}px"
  >
    <span>"{label.number}"</span>
  </div>
}
