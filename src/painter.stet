// The polygon painter. It has no depth memory, so each packet covers whatever was drawn before it.

import ./counts { count_up }
import ./gradient { Gradient }
import ./packet { Mapping, Packet, Point, doubled_area }
import ./picture { Color, Picture, Side }
import ./spans { Scanner }
import ./texture { Texture }
import ./texture_axis { TextureAxis }

// Pixels are painted in blocks of this many, which is one vector.
const lanes = 16

// One of these is added to each channel of a smooth pixel before it's cut down to five bits.
const dither_tile: [[i32; 4]; 4] = [[-4, 0, -3, 1], [2, -2, 3, -1], [-3, 1, -4, 0], [3, -1, 2, -2]]

// Each row is repeated, so that a block can be read from any of its columns.
const dither_rows: [[i32; lanes + 4]; 4] = repeated_dither()

fn repeated_dither() -> [[i32; lanes + 4]; 4] {
  var rows = [[i32(0); lanes + 4]; 4]
  for y in 0..4 {
    for x in 0..lanes + 4 { rows[y][x] = dither_tile[y][x % 4] }
  }

  rows
}

// What has been drawn on a canvas, which decides how long the painter took.
pub data Work {
  packets: Int = 0,
  flat_pixels: Int = 0,
  smooth_pixels: Int = 0,
  textured_pixels: Int = 0,
}

// A picture that's being painted. Its pixels end with a spare block, so that a block can start at
// any of the real ones.
pub type Canvas { width: Side, height: Side, pixels: List<u16>, pub readonly work: Work = Work {} }

pub fn Canvas.new(width: Side, height: Side, background: Color) -> Canvas {
  Canvas { width, height, pixels: List.filled(width * height + lanes, background.pixel()) }
}

pub fn Canvas.into_picture(take self) -> Picture {
  @pixels.truncate(@width * @height)
  Picture { width: @width, height: @height, pixels: take @pixels }
}

pub fn Canvas.draw(edit self, packet: Packet, textures: [Texture]) {
  count_up(edit @work.packets, 1)
  if doubled_area(packet.corners) == 0 { return }
  match packet.paint {
    :flat(color) => {
      pixels = @draw_flat(packet.corners, color)
      count_up(edit @work.flat_pixels, pixels)
    }
    :smooth(colors) => {
      pixels = @draw_smooth(packet.corners, colors)
      count_up(edit @work.smooth_pixels, pixels)
    }
    :textured(mapping) => {
      pixels = @draw_textured(packet.corners, mapping, textures[mapping.texture])
      count_up(edit @work.textured_pixels, pixels)
    }
  }
}

simd fn Canvas.draw_flat(edit self, corners: [Point; 3], color: Color) -> Int {
  block = [color.pixel(); lanes]
  @fill(corners, (_, _) => block)
}

simd fn Canvas.draw_smooth(edit self, corners: [Point; 3], colors: [Color; 3]) -> Int {
  [a, b, c] = colors
  red = Gradient(corners, [a.red, b.red, c.red])
  green = Gradient(corners, [a.green, b.green, c.green])
  blue = Gradient(corners, [a.blue, b.blue, c.blue])
  @fill(corners, (x, y) => {
    var block = [u16(0); lanes]
    for k in 0..lanes {
      offset = dither_rows[y & 3][(x & 3) + k]
      block[k] = u16(
        (dithered(red.level(x, y, u32(k)), offset) << 10)
          | (dithered(green.level(x, y, u32(k)), offset) << 5)
          | dithered(blue.level(x, y, u32(k)), offset)
      )
    }

    block
  })
}

inline fn dithered(level: u32, offset: i32) -> i32 { (i32(level) + offset).clamp(0, 255) >> 3 }

simd fn Canvas.draw_textured(
  edit self,
  corners: [Point; 3],
  mapping: Mapping,
  texture: Texture,
) -> Int {
  [a, b, c] = mapping.corners
  u = TextureAxis(corners, [a.u, b.u, c.u])
  v = TextureAxis(corners, [a.v, b.v, c.v])
  (last_column, last_row) = (u32(texture.width - 1), u32(texture.height - 1))
  (texels, tint) = (texture.pixels[..], mapping.tint)
  @fill(corners, (x, y) => {
    var places = [u32(0); lanes], block = [u16(0); lanes]
    for k in 0..lanes {
      row = v.texel(x, y, u64(k)) & last_row
      places[k] = row * (last_column + 1) + (u.texel(x, y, u64(k)) & last_column)
    }

    for k in 0..lanes { block[k] = texels[places[k]] }
    for k in 0..lanes { block[k] = tinted(block[k], tint) }
    block
  })
}

inline fn tinted(pixel: u16, tint: Color) -> u16 {
  (dimmed(pixel >> 10, tint.red) << 10)
    | (dimmed(pixel >> 5, tint.green) << 5)
    | dimmed(pixel, tint.blue)
}

// Scales the low five bits, and leaves them as they are at full strength.
inline fn dimmed(bits: u16, strength: u8) -> u16 { ((bits & 31) * (u16(strength) + 1)) >> 8 }

// Paints a triangle with the blocks that `shade(x, y)` makes, and returns its number of pixels.
inline fn Canvas.fill(edit self, corners: [Point; 3], shade: fn(Int, Int) -> [u16; lanes]) -> Int {
  width = @width
  edit pixels = @pixels[..]
  var scanner = Scanner.of(corners, @height) else return 0
  var count = 0
  for y in scanner.row..scanner.end_row {
    span = scanner.next_span()
    (left, right) = (max(span.0, 0), min(span.1, width))
    if left < right {
      var x = left
      while x < right {
        store(edit pixels, y * width + x, shade(x, y), right - x)
        x += lanes
      }

      count += right - left
    }
  }

  count
}

// Stores the first `count` pixels of a block, or all of them if it has fewer.
inline fn store(edit pixels: [u16], at: Int, block: [u16; lanes], count: Int) {
  require 0 <= at <= pixels.size - lanes, count > 0

  kept = i16(min(count, lanes))
  var merged = [u16(0); lanes]
  for k in 0..lanes { merged[k] = pixels[at + k] }
  for k in 0..lanes {
    merged[k] = if i16(k) < kept { block[k] } else { merged[k] }
  }

  for k in 0..lanes { pixels[at + k] = merged[k] }
}
