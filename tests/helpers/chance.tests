// Random numbers and points, for tests that make their own scenes from a seed.

import polycon { Position, Vertex }
import random { Rng }

// Returns a number from -reach to reach.
pub fn within(edit rng: Rng, reach: Int) -> Int { rng.below(2 * reach + 1) - reach }

pub fn random_vertex(edit rng: Rng, reach: Int) -> Vertex {
  Position { x, y, z } = random_position(edit rng, reach)
  Vertex(i16(x), i16(y), i16(z))
}

pub fn random_position(edit rng: Rng, reach: Int) -> Position {
  parts = [0, 1, 2].map(_ => i32(within(edit rng, reach)))
  Position(parts[0], parts[1], parts[2])
}
