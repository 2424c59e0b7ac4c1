// What's drawn that isn't part of the world, since it only depends on the person who's looking.
import shading { Vec2 }
import ../nest/rafter { Rafter }
import ../origin { Origin }

// `sketches` are the rafters that are still being drawn, and `flake` is where a draft is pointed.
pub data Look {
  is_cut_open: Bool,
  shows_passage: Bool,
  sketches: List<Rafter> = [],
  flake: Vec2? = none,
  lens: Lens? = none,
}

// A lens shows what's at `focus`. It's drawn at `center`, which is out of the way if a finger is
// there.
pub data Lens { focus: Vec2, center: Vec2, origin: Origin? }
