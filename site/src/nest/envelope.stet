// The shells that wrap the nests: where a new one starts, and which tiles each arc covers.
import random { Rng }
import shading { Vec2, direction }
import ../rules/cutaway { Cutaway }
import ../rules/grid { Spot }
import ./entrance
import ./geometry { between, center_of, spot_under }
import ./shell { Shape }

// `arcs` has the place of each arc in the ledger, from the root outward. `gap` is the tile that the
// shell was started in order to cover.
pub data Shell {
  nest: Size,
  shape: Shape,
  gap: Spot,
  most_arcs: Size,
  arcs: List<Size> = [],
  is_open: Bool = true,
}

// Older shells lie over younger ones. Paper that the hollow has overtaken is still there, behind
// the cut, so `is_papered` is true of more tiles than the cutaway calls paper.
pub type Envelope {
  pub readonly shells: List<Shell> = [],
  is_papered: List<Bool> = List.filled(grid.tile_count, false),
}

pub fn Envelope.new() -> Envelope { Envelope {} }

pub fn Shell.rings(self) -> F32 { F32(@arcs.size) }
pub fn Shell.tip(self) -> Vec2 { @shape.point(@rings(), 0) }
pub fn Shell.covers(self, at: Vec2) -> Bool { @shape.ring_at(at) < @rings() }

// The arc that shows at a place, as its place in the ledger.
pub fn Envelope.arc_at(self, at: Vec2) -> Size? {
  for shell in @shells {
    if shell.covers(at) {
      return shell.arcs[shell.shape.ring_at(at).to_int_clamped(low: 0)]
    }
  }

  none
}

// ## Choosing a shell

// The shell to work on in order to cover `gap`: one that's growing nearby, or else a new one, which
// heads roughly along `flow`.
pub fn Envelope.shell_for(
  edit self,
  nest: Size,
  gap: Spot,
  flow: Vec2,
  cutaway: Cutaway,
  edit rng: Rng,
) -> Size? {
  goal = center_of(gap)
  if @open_shell_near(nest, goal, 3.2) is some(nearby) { return nearby }
  root = @edge_between(center_of(try @footing_near(gap, cutaway)), goal)
  if @open_shell_near(nest, root, 3.2) is some(nearby) { return nearby }

  toward_gap = (goal - root).normalize() else geometry.down
  aim = (toward_gap * max((goal - root).length() * 0.5, 1) + flow).normalize() else toward_gap
  is_on_course = aim.dot(toward_gap) > 0.3
  heading =
    (if is_on_course { aim } else { toward_gap }).rotate(direction(between(edit rng, -0.3, 0.3)))

  // Wet paper sags, so a shell that starts out sideways curls downward.
  curl = heading.x * 0.04 + between(edit rng, -0.02, 0.02)
  shape = Shape { root, heading, curl, breadth: between(edit rng, 0.9, 1.2) }
  @shells.push(Shell { nest, shape, gap, most_arcs: rng.between(14, 24) })
  @shells.size - 1
}

fn Envelope.open_shell_near(self, nest: Size, at: Vec2, distance: F32) -> Size? {
  @shells.find_where(
    shell => shell.is_open and shell.nest == nest and (shell.tip() - at).length() < distance
  )
}

// The nearest paper or wood, since nothing can be built in mid-air.
fn Envelope.footing_near(self, gap: Spot, cutaway: Cutaway) -> Spot? {
  for radius in [2, 14] {
    footings = grid.around(gap, radius).filter(spot => not @is_bare(spot, cutaway))
    if not footings.is_empty() {
      return footings.min_by(spot => grid.distance_squared(spot, gap))
    }
  }

  none
}

fn Envelope.is_bare(self, spot: Spot, cutaway: Cutaway) -> Bool {
  not @is_papered[spot] and cutaway.tiles[spot] != :solid
}

// The last place that has paper on the way from `footing` to `goal`. A shell that's rooted any
// deeper would hide its first arcs.
fn Envelope.edge_between(self, footing: Vec2, goal: Vec2) -> Vec2 {
  stride = (goal - footing).normalize_or_zero() * 0.15
  var edge = footing
  for _ in 0..12 {
    if @arc_at(edge + stride) is none { break }
    edge += stride
  }

  edge
}

// ## Growing one

// Gets a shell ready for another arc, which may take lengthening the nest's entrance. It returns
// false, and closes the shell, if the arc would be in the way of an entrance.
pub fn Envelope.make_room(edit self, index: Size, edit cutaway: Cutaway) -> Bool {
  edit shell = @shells[index]
  if shell.is_open {
    shell.is_open =
      entrance.keep_clear(edit cutaway, shell.nest, shell.footprint(shell.rings() + 1))
  }

  shell.is_open
}

pub fn Envelope.extend(edit self, index: Size, arc: Size, edit cutaway: Cutaway) {
  claim cutaway.cells == old cutaway.cells

  @shells[index].arcs.push(arc)
  shell = @shells[index]
  for spot in shell.footprint(shell.rings()) {
    @is_papered[spot] = true
    cutaway.fill(spot, :paper)
  }

  @shells[index].is_open = shell.arcs.size < shell.most_arcs and @has_open_edge(shell, cutaway)
}

fn Envelope.has_open_edge(self, shell: Shell, cutaway: Cutaway) -> Bool {
  @is_bare(shell.gap, cutaway) or any k in -2..=2 {
    @is_bare(spot_under(shell.shape.point(shell.rings() + 3, F32(k) * 0.5)), cutaway)
  }
}

// The tiles whose centers are inside this many rings.
fn Shell.footprint(self, rings: F32) -> List<Spot> {
  (center, radius) = @shape.bounds(rings)
  grid.around(spot_under(center), radius.to_int_clamped(0, grid.side) + 2)
    .filter(spot => @shape.ring_at(center_of(spot)) < rings)
}
