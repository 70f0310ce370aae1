// How a face's color is mixed with what the picture already holds.

// Each five-bit channel is mixed by itself. B is the picture's, and F is the face's.
pub type Blend =
  | solid     // F
  | half      // (B + F) / 2
  | add       // B + F, at most 31
  | subtract  // B - F, at least 0
  | quarter   // B + F / 4, at most 31

// Returns what the pixel `back` becomes, under a face that would paint `front` if it were solid.
internal inline fn Blend.apply(self, back: u16, front: u16) -> u16 {
  claim if front < 1 << 15 { result == @pixel_over(back, front) and result < 1 << 15 }

  if self is :solid { return front }
  (@mix(back >> 10, front >> 10) << 10) | (@mix(back >> 5, front >> 5) << 5) | @mix(back, front)
}

// Mixes the low five bits.
inline fn Blend.mix(self, back_bits: u16, front_bits: u16) -> u16 {
  (back, front) = (back_bits & 31, front_bits & 31)
  match self {
    :solid => front
    :half => (back + front) >> 1
    :add => min(back + front, 31)
    :subtract => back - min(front, back)
    :quarter => min(back + (front >> 2), 31)
  }
}

spec fn Blend.pixel_over(self, back: Int, front: Int) -> Int {
  opaque
  1024 * @level_over(back / 1024 % 32, front / 1024 % 32)
    + 32 * @level_over(back / 32 % 32, front / 32 % 32)
    + @level_over(back % 32, front % 32)
}

spec fn Blend.level_over(self, back: Int, front: Int) -> Int {
  match self {
    :solid => front
    :half => (back + front) / 2
    :add => min(back + front, 31)
    :subtract => max(back - front, 0)
    :quarter => min(back + front / 4, 31)
  }
}
