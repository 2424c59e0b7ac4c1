// The shells that wrap the nests: where a new one starts, and which tiles each arc covers.
import random { Rng }
import shading { Vec2, direction }
import ../rules/cutaway { Cutaway }
import ../rules/grid { Spot, Tile }
import ./entrance
import ./geometry { between, center_of, spot_under }
import ./shell { Shape }

// These are in arcs.
const largest_shell = 20
const deepest_tuck: F32 = 12

// `arcs` has the place of each arc in the ledger, from the root outward. `gap` is the tile that the
// shell was started in order to cover.
pub data Shell {
  nest: Size,
  shape: Shape,
  gap: Spot,
  most_arcs: Size,
  arcs: List<Size> = [],
  is_open: Bool = true,
}

// Older shells lie over younger ones. Paper that the hollow has overtaken is still there, behind
// the cut, so `is_papered` is true of more tiles than the cutaway calls paper.
pub type Envelope {
  pub readonly shells: List<Shell> = [],
  pub readonly is_papered: List<Bool> = List.filled(grid.tile_count, false),
}

pub fn Envelope.new() -> Envelope { Envelope {} }

pub fn Shell.rings(self) -> F32 { F32(@arcs.size) }
pub fn Shell.tip(self) -> Vec2 { @shape.point(@rings(), 0) }

// This shell's arc at a place, as its place in the ledger. The first arc also fills the root.
pub fn Shell.arc_at(self, at: Vec2) -> Size? {
  ring = @shape.ring_at(at)
  if ring > @rings() + 0.5 { return none }
  @arcs.get(@shape.wobbled(ring, @shape.angle_at(at, ring)).to_int_clamped(low: 0))
}

// The arc that shows at a place.
pub fn Envelope.arc_at(self, at: Vec2) -> Size? {
  for shell in @shells {
    if shell.arc_at(at) is some(arc) { return arc }
  }

  none
}

// ## Choosing a shell

// The shell to work on in order to cover `gap`: one that's growing nearby, or else a new one, which
// heads roughly along `flow`.
pub fn Envelope.shell_for(
  edit self,
  nest: Size,
  gap: Spot,
  flow: Vec2,
  cutaway: Cutaway,
  edit rng: Rng,
) -> Size? {
  claim if result is some(index) { @shells[index].nest == nest }

  goal = center_of(gap)
  if @open_shell_near(nest, goal, 3.2) is some(nearby) { return nearby }
  footing = center_of(try @footing_near(gap, cutaway))
  if @open_shell_near(nest, footing, 3.2) is some(nearby) { return nearby }

  shape = @tucked_in(new_shape(footing, goal, flow, edit rng), cutaway)
  @shells.push(Shell { nest, shape, gap, most_arcs: rng.between(12, largest_shell) })
  @shells.size - 1
}

fn new_shape(footing: Vec2, goal: Vec2, flow: Vec2, edit rng: Rng) -> Shape {
  toward_gap = (goal - footing).normalize() else geometry.down
  aim = (toward_gap * max((goal - footing).length() * 0.5, 0.7) + flow).normalize() else toward_gap
  turn = direction(between(edit rng, -0.25, 0.25))
  heading = (if aim.dot(toward_gap) > 0 { aim } else { toward_gap }).rotate(turn)

  // Wet paper sags, so a shell that starts out sideways curls downward.
  curl = heading.x * 0.035 + between(edit rng, -0.015, 0.015)
  Shape { root: footing, heading, curl, breadth: between(edit rng, 1, 1.25) }
}

// Moves a shell's root back under the paper, and skips the rings that nobody would see.
fn Envelope.tucked_in(self, take shape: Shape, cutaway: Cutaway) -> Shape {
  for _ in 0..3 {
    deeper = shape.root - shape.heading * 0.5
    if @arc_at(deeper) is not none { shape.root = deeper }
  }

  while shape.tuck < deepest_tuck
      and every k in -4..=4 { @hides(shape.point(1, F32(k) * 0.45), cutaway) } {
    shape.tuck += 1
  }

  shape
}

fn Envelope.hides(self, at: Vec2, cutaway: Cutaway) -> Bool {
  cutaway.tiles[spot_under(at)] == :wood or @arc_at(at) is not none
}

fn Envelope.open_shell_near(self, nest: Size, at: Vec2, distance: F32) -> Size? {
  @shells.find_where(
    shell => shell.is_open and shell.nest == nest and (shell.tip() - at).length() < distance
  )
}

// The nearest paper or wood, since nothing can be built in mid-air.
fn Envelope.footing_near(self, gap: Spot, cutaway: Cutaway) -> Spot? {
  for radius in [2, 14] {
    footings =
      grid.around(gap, radius).filter(spot => @is_papered[spot] or cutaway.tiles[spot] == :wood)
    if not footings.is_empty() {
      return footings.min_by(spot => grid.distance_squared(spot, gap))
    }
  }

  none
}

fn Envelope.is_bare(self, spot: Spot, cutaway: Cutaway) -> Bool {
  not @is_papered[spot] and cutaway.tiles[spot] is not :wall | :wood
}

// ## Growing one

// Gets a shell ready for another arc, which may take lengthening the nest's entrance. It returns
// false, and closes the shell, if the arc would be in the way of an entrance.
pub fn Envelope.make_room(edit self, index: Size, edit cutaway: Cutaway) -> Bool {
  spec before = (old @shells)[index]
  claim identical(@shells, (old @shells).with_item_at(index, Shell { ..before, is_open: result }))
  claim if result {
    entrance.spares_ways_out(cutaway, @shells[index].next_footprint())
  }

  edit shell = @shells[index]
  if not shell.is_open { return false }
  shell.is_open = entrance.keep_clear(edit cutaway, shell.nest, shell.next_footprint())

  // If even a first arc is in the way, the gap has to stay open, and the wasps stop trying.
  if not shell.is_open and shell.arcs.is_empty() { cutaway.fill(shell.gap, :flyway) }
  shell.is_open
}

// Lays an arc on a shell that `make_room` has just got ready.
pub fn Envelope.extend(edit self, index: Size, arc: Size, edit cutaway: Cutaway) {
  // `fill` refuses to paper a last way out, which would leave open air where the arc is drawn. So
  // this relies on `entrance.keep_clear`, which `make_room` calls, to have turned such an arc away.
  proved require entrance.spares_ways_out(cutaway, @shells[index].next_footprint())
  claim identical(@shells, (old @shells).with_item_at(index, @shells[index]))
  claim @shells[index].arcs == (old @shells)[index].arcs + [arc]
  claim cutaway.cells == old cutaway.cells and cutaway.entrances.size == old cutaway.entrances.size

  for spot in @shells[index].next_footprint() {
    @is_papered[spot] = true
    cutaway.fill(spot, :paper)
  }

  @shells[index].arcs.push(arc)
  shell = @shells[index]
  @shells[index].is_open = shell.arcs.size < shell.most_arcs and @has_open_edge(shell, cutaway)
}

fn Envelope.has_open_edge(self, shell: Shell, cutaway: Cutaway) -> Bool {
  @is_bare(shell.gap, cutaway) or any k in -2..=2 {
    @is_bare(spot_under(shell.shape.point(shell.rings() + 3, F32(k) * 0.5)), cutaway)
  }
}

// The tiles whose centers are inside this many rings.
fn Shell.footprint(self, rings: F32) -> List<Spot> {
  (center, radius) = @shape.bounds(rings)
  grid.around(spot_under(center), radius.to_int_clamped(0, grid.side) + 2)
    .filter(spot => @shape.ring_at(center_of(spot)) < rings)
}

// The tiles that it will cover once it has one more arc.
fn Shell.next_footprint(self) -> List<Spot> { @footprint(@rings() + 1) }

// ## Keeping

// Only the shells are kept, and their arcs are laid again to find the tiles that they cover. It's
// none if a shell is misshapen or hangs in mid-air, or if the cutaway's paper is anywhere else.
pub fn opened(shells: [Shell], cutaway: Cutaway) -> Envelope? {
  claim if result is some(envelope) { identical(envelope.shells, shells) }

  var is_papered = List.filled(grid.tile_count, false)
  for shell in shells {
    if not shell.is_sound(cutaway) { return none }
    by_root = grid.around(spot_under(shell.shape.root), 2)
    if not by_root.any(spot => is_papered[spot] or cutaway.tiles[spot] == :wood) { return none }
    for rings in 1..=shell.arcs.size {
      for spot in shell.footprint(F32(rings)) { is_papered[spot] = true }
    }
  }

  for spot, tile in cutaway.tiles {
    if tile == (if is_papered[spot] { Tile.air } else { Tile.paper }) { return none }
  }

  Envelope { shells, is_papered }
}

// The shape's limits are a little wider than any that a wasp gives one.
fn Shell.is_sound(self, cutaway: Cutaway) -> Bool {
  @nest < cutaway.entrances.size
    and @arcs.size <= @most_arcs <= largest_shell
    and (@arcs.size < @most_arcs or not @is_open)
    and geometry.is_near_grid(@shape.root, 2)
    and geometry.is_direction(@shape.heading)
    and @shape.curl.abs() < 0.06
    and 1 <= @shape.breadth < 1.3
    and 0 <= @shape.tuck <= deepest_tuck
}
