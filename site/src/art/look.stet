// What's drawn that isn't part of the world, since it only depends on the person who's looking.
import shading { Vec2 }
import ../nest/rafter { Rafter }
import ../origin { Origin }

// `sketches` are the rafters that are still being drawn.
pub data Look {
  is_cut_open: Bool,
  shows_passage: Bool,
  sketches: List<Rafter> = [],
  lens: Lens? = none,
}

// A lens shows what's at `focus`. It's drawn at `center`, which is higher up if a finger is there.
pub data Lens { focus: Vec2, center: Vec2, origin: Origin? }
