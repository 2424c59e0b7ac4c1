// Draws the world, from the back wall forward.
import browser
import gpu
import graphics { Frame, RenderPass, Texture }
import shading { black }
import ../world { World }
import ./attic
import ./cells
import ./field
import ./sheets
import ./shells
import ./stage { Stage }
import ./wasps
import ./wind

pub fn draw(world: World, canvas: HTMLCanvasElement) {
  var frame = Frame.new(canvas)
  camera = stage.framing(world.size, F32(frame.width) / F32(frame.height))
  view = Stage {
    camera,
    pixel: camera.size.y / F32(frame.height),
    room: world.size,
    time: F32(world.time),
  }

  map = field.render(edit frame, world)
  frame.render_to_screen(black, (edit pass) => draw_room(edit pass, world, view, map))
}

fn draw_room(edit pass: RenderPass, world: World, view: Stage, map: Texture) {
  pass.camera = view.camera
  pass.fill(pixel => attic.backdrop(pixel.position_2d(), view, map))
  shells.draw(edit pass, world, view, map)
  cells.draw(edit pass, world, view)
  pass.draw_quads(
    gpu.Buffer.of(world.rafters),
    :alpha,
    attic.rafter_quad,
    (pixel, beam) => attic.rafter_color(beam, pixel.position_2d(), view),
  )
  sheets.draw(edit pass, world, view)
  wasps.draw(edit pass, world, view)
  wind.draw(edit pass, world.draft, view)
}
