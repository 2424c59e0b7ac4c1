// What's drawn that isn't part of the world, since it only depends on the person who's looking.
import ../nest/rafter { Rafter }

// `sketch` is a rafter that's still being drawn.
pub data Look { sketch: Rafter? = none }
