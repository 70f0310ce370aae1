// The polygon painter. It has no depth memory, so each packet covers whatever was drawn before it.

import ./packet { Packet, Point }
import ./picture { Color, Picture, Side }
import ./spans { each_span }

// Pixels are painted in blocks of this many, which is one vector.
const lanes = 16

// What has been drawn on a canvas, which decides how long the painter took.
pub data Work { packets: Int = 0, flat_pixels: Int = 0 }

// A picture that's being painted. Its pixels end with a spare block, so that a block can start at
// any of the real ones.
pub type Canvas { width: Side, height: Side, pixels: List<u16>, pub readonly work: Work = Work {} }

pub fn Canvas.new(width: Side, height: Side, background: Color) -> Canvas {
  Canvas { width, height, pixels: List.filled(width * height + lanes, background.pixel()) }
}

pub fn Canvas.into_picture(take self) -> Picture {
  @pixels.truncate(@width * @height)
  Picture { width: @width, height: @height, pixels: take @pixels }
}

pub fn Canvas.draw(edit self, packet: Packet) {
  @work.packets += 1
  match packet.paint {
    :flat(color) => @draw_flat(packet.corners, color)
  }
}

simd fn Canvas.draw_flat(edit self, corners: [Point; 3], color: Color) {
  block = [color.pixel(); lanes]
  width = @width
  @work.flat_pixels += each_span(corners, width, @height, (y, left, right) => {
    for x in left..right by lanes { store(edit @pixels, y * width + x, block, right - x) }
  })
}

// Stores the first `count` pixels of a block, or all of them if it has fewer.
inline fn store(edit pixels: [u16], at: Int, block: [u16; lanes], count: Int) {
  require 0 <= at <= pixels.size - lanes, count > 0

  kept = i16(min(count, lanes))
  var merged = [u16(0); lanes]
  for k in 0..lanes { merged[k] = pixels[at + k] }
  for k in 0..lanes {
    merged[k] = if i16(k) < kept { block[k] } else { merged[k] }
  }

  for k in 0..lanes { pixels[at + k] = merged[k] }
}
