// Draws the world, from the back wall forward.
import browser
import graphics { Frame, RenderPass, Texture }
import shading { black, transparent }
import ../world { World }
import ./attic
import ./cells
import ./field
import ./lens
import ./look { Look }
import ./sheets
import ./shells
import ./stage { Stage }
import ./stalks
import ./surround
import ./trails
import ./wasps
import ./wind

// An F32 would be too coarse for a wing's beat after some hours, so the shaders' clock starts over.
const clock_period = 3600.0

pub fn draw(world: World, look: Look, canvas: HTMLCanvasElement) {
  var frame = Frame.new(canvas)
  camera = stage.framing(world.size, F32(frame.width) / F32(frame.height))
  view = Stage {
    camera,
    pixel: camera.size.y / F32(frame.height),
    room: world.size,
    overrun: stage.overrun(world.size, camera),
    time: F32(world.time % clock_period),
    night: world.night(),
  }

  map = field.render(edit frame, world, look.is_cut_open)

  // The lens draws the room again, so that it's sharp and not just enlarged.
  var magnified: Texture? = none
  if look.lens is some(glass) {
    side = (lens.radius * 2 / view.pixel).to_int_clamped(1, 2048)
    magnified = frame.render_to_texture(
      side,
      side,
      transparent,
      (edit pass) => draw_room(edit pass, world, look, lens.close_up(glass, view), map),
    )
  }

  frame.render_to_screen(black, (edit pass) => {
    draw_room(edit pass, world, look, view, map)
    if look.lens is some(glass) and magnified is some(seen) {
      lens.draw(edit pass, glass, seen, world, view)
    }
  })
}

fn draw_room(edit pass: RenderPass, world: World, look: Look, view: Stage, map: Texture) {
  pass.camera = view.camera
  pass.fill(pixel => attic.backdrop(pixel.position_2d(), view, map))
  if not look.is_cut_open { draw_nursery(edit pass, world, view, map) }
  shells.draw(edit pass, world, view, map)
  if look.is_cut_open { draw_nursery(edit pass, world, view, map) }
  attic.draw_rafters(edit pass, world.rafters, look.sketches, view)
  sheets.draw(edit pass, world, view, map)
  if look.shows_passage { trails.draw(edit pass, world.building.cutaway, view) }
  wasps.draw(edit pass, world, view, are_inside: false)
  surround.draw(edit pass, view)
  wind.draw(edit pass, world.draft, look.flake, view)
}

fn draw_nursery(edit pass: RenderPass, world: World, view: Stage, map: Texture) {
  stalks.draw(edit pass, world.building, view, map)
  cells.draw(edit pass, world, view)
  wasps.draw(edit pass, world, view, are_inside: true)
}
