// A corner of a cut face's outline or pieces. Unlike a `ClipCorner`, it has snapped to the screen,
// and has no depth.

import ./frustum { are_weights }
import ./packet { Point }

// Its weights say how much it has of each of the face's own corners.
pub type ScreenCorner { pub readonly point: Point, pub readonly weights: [Int; 3] }
  claim are_weights(@weights)

pub fn ScreenCorner.new(point: Point, weights: [Int; 3]) -> ScreenCorner {
  proved require are_weights(weights)

  ScreenCorner { point, weights }
}

// Returns the value here of something that has these values at the face's corners.
pub fn ScreenCorner.interpolate(self, values: [u16; 3]) -> u16 {
  claim result >= min(values[0], min(values[1], values[2]))
  claim result <= max(values[0], max(values[1], values[2]))

  // The weights are rounded, so they may not add up to just a full weight.
  whole = @weights[0] + @weights[1] + @weights[2]
  total = @weights[0] * values[0] + @weights[1] * values[1] + @weights[2] * values[2]
  u16((total + whole / 2) / whole)
}
