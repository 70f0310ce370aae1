// The polygon painter. It has no depth memory, so each packet goes over whatever was drawn before.

import ./blend { Blend }
import ./counts { count_up }
import ./coverage { covered_is_inside, covers }
import ./gradient { Gradient }
import ./packet { Mapping, Packet, PacketMapping, Point, Texel, doubled_area }
import ./picture { Color, Picture, Side }
import ./spans { Scanner }
import ./texture { Texture, clear_bit, is_clear }
import ./texture_axis { TextureAxis, texel_is_exact, texel_under }

part painter_rules

// Pixels are painted in blocks of this many, which is one vector.
const lanes = 16

// One of these is added to each channel of a smooth pixel before it's cut down to five bits.
const dither_tile: [[i32; 4]; 4] = [[-4, 0, -3, 1], [2, -2, 3, -1], [-3, 1, -4, 0], [3, -1, 2, -2]]

// Each row is repeated, so that a block can be read from any of its columns.
const dither_rows: [[i32; lanes + 4]; 4] = repeated_dither()

fn repeated_dither() -> [[i32; lanes + 4]; 4] {
  var rows = [[i32(0); lanes + 4]; 4]
  for y in 0..4 {
    for x in 0..lanes + 4 { rows[y][x] = dither_tile[y][x % 4] }
  }

  rows
}

// What has been drawn on a canvas, which decides how long the painter took.
pub data Work {
  packets: Int = 0,
  flat_pixels: Int = 0,
  smooth_pixels: Int = 0,
  textured_pixels: Int = 0,
  blended_pixels: Int = 0,  // These are also counted under their paints.
}

// A picture that's being painted. Its pixels end with a spare block, so that a block can start at
// any of the real ones.
pub type Canvas {
  pub readonly width: Side,
  pub readonly height: Side,
  pub readonly pixels: List<u16>,
  pub readonly work: Work = Work {},
}
  claim @pixels.size == @width * @height + lanes

pub fn Canvas.new(width: Side, height: Side, background: Color) -> Canvas {
  Canvas { width, height, pixels: List.filled(width * height + lanes, background.pixel()) }
}

pub fn Canvas.into_picture(take self) -> Picture {
  @pixels.truncate(@width * @height)
  Picture { width: @width, height: @height, pixels: take @pixels }
}

pub fn Canvas.draw(edit self, packet: Packet, textures: [Texture]) {
  proved require packet.paint.is_loaded(textures.size)
  claim @width == old @width and @height == old @height
  claim every at in 0..@width * @height {
    @pixels[at] == pixel_after(packet, textures, at % @width, at / @width, (old @pixels)[at])
  }

  count_up(edit @work.packets, 1)
  if doubled_area(packet.corners) == 0 {
    prove every at in 0..@width * @height {
      not covers(packet.corners, at % @width, at / @width)
    } by {
      covered_is_inside(packet.corners, at % @width, at / @width)
    }

    return
  }

  match packet.paint {
    :flat(color) => {
      pixels = @draw_flat(packet.corners, packet.blend, color)
      count_up(edit @work.flat_pixels, pixels)
    }
    :smooth(colors) => {
      pixels = @draw_smooth(packet.corners, packet.blend, colors)
      count_up(edit @work.smooth_pixels, pixels)
    }
    :textured(mapping) => {
      pixels = @draw_textured(packet.corners, packet.blend, mapping, textures[mapping.texture])
      count_up(edit @work.textured_pixels, pixels)
    }
  }
}

simd fn Canvas.draw_flat(edit self, corners: [Point; 3], blend: Blend, color: Color) -> Int {
  claim every at in 0..@width * @height {
    (x, y, back) = (at % @width, at / @width, (old @pixels)[at])
    @pixels[at] == if covers(corners, x, y) { laid_over(blend, back, color.pixel()) } else { back }
  }

  block = [color.pixel(); lanes]
  @fill(corners, blend, has_clear_texels: false, (_, _) => block)
}

simd fn Canvas.draw_smooth(
  edit self,
  corners: [Point; 3],
  blend: Blend,
  colors: [Color; 3],
) -> Int {
  proved require doubled_area(corners) != 0
  claim every at in 0..@width * @height {
    (x, y, back) = (at % @width, at / @width, (old @pixels)[at])
    front = smooth_pixel(corners, colors, x, y)
    @pixels[at] == if covers(corners, x, y) { laid_over(blend, back, front) } else { back }
  }

  [a, b, c] = colors
  red = Gradient(corners, [a.red, b.red, c.red])
  green = Gradient(corners, [a.green, b.green, c.green])
  blue = Gradient(corners, [a.blue, b.blue, c.blue])
  @fill(corners, blend, has_clear_texels: false, (x, y) => smooth_block(red, green, blue, x, y))
}

inline fn smooth_block(
  red: Gradient,
  green: Gradient,
  blue: Gradient,
  x: Int,
  y: Int,
) -> [u16; lanes] {
  claim never panics
  claim every k in 0..lanes { result[k] == dithered_pixel(red, green, blue, x + k, y) }
  claim every k in 0..lanes { not is_clear(result[k]) }

  var block = [u16(0); lanes]
  for k in 0..lanes {
    invariant every done in 0..k { block[done] == dithered_pixel(red, green, blue, x + done, y) }

    offset = dither_rows[y & 3][(x & 3) + k]
    prove offset == dither_tile[y & 3][(x + k).floor_mod(4)]
    block[k] = u16(
      (dithered(red.level(x, y, u32(k)), offset) << 10)
        | (dithered(green.level(x, y, u32(k)), offset) << 5)
        | dithered(blue.level(x, y, u32(k)), offset)
    )
  }

  block
}

inline fn dithered(level: u32, offset: i32) -> i32 { (i32(level) + offset).clamp(0, 255) >> 3 }

simd fn Canvas.draw_textured(
  edit self,
  corners: [Point; 3],
  blend: Blend,
  mapping: PacketMapping,
  texture: Texture,
) -> Int {
  proved require doubled_area(corners) != 0
  claim every at in 0..@width * @height {
    (x, y, back) = (at % @width, at / @width, (old @pixels)[at])
    front = textured_pixel(corners, mapping, texture, x, y)
    @pixels[at] == if covers(corners, x, y) { laid_over(blend, back, front) } else { back }
  }

  u = TextureAxis(corners, mapping.u)
  v = TextureAxis(corners, mapping.v)
  prove every at in 0..@width * @height {
    every k in 0..lanes {
      (x, y) = (at % @width, at / @width)
      if k <= x and covers(corners, x, y) {
        sampled_pixel(u, v, texture, mapping.tint, x - k, y, u64(k))
          == textured_pixel(corners, mapping, texture, x, y)
      }
    }
  } by {
    texel_is_exact(corners, mapping.u, at % @width - k, at / @width, u64(k))
    texel_is_exact(corners, mapping.v, at % @width - k, at / @width, u64(k))
  }

  @fill(corners, blend, texture.has_clear_texels, (x, y) => {
    textured_block(u, v, texture, mapping.tint, x, y)
  })
}

inline fn textured_block(
  u: TextureAxis,
  v: TextureAxis,
  texture: Texture,
  tint: Color,
  x: Int,
  y: Int,
) -> [u16; lanes] {
  claim never panics
  claim every k in 0..lanes {
    result[k] == sampled_pixel(u, v, texture, tint, x, y, u64(k))
  }

  claim every k in 0..lanes { texture.has_clear_texels or not is_clear(result[k]) }

  (last_column, last_row) = (u32(texture.width - 1), u32(texture.height - 1))
  var places = [u32(0); lanes], block = [u16(0); lanes]
  for k in 0..lanes {
    invariant every done in 0..k {
      texture.pixels.get(places[done])
        == texture.pixel_at(u.texel(x, y, u64(done)), v.texel(x, y, u64(done)))
    }

    row = v.texel(x, y, u64(k)) & last_row
    proof scaling_keeps_order(row, texture.height, texture.width)
    places[k] = row * (last_column + 1) + (u.texel(x, y, u64(k)) & last_column)
  }

  for k in 0..lanes { block[k] = texture.pixels[places[k]] }
  for k in 0..lanes { block[k] = tinted(block[k], tint) }
  block
}

inline fn tinted(pixel: u16, tint: Color) -> u16 {
  claim is_clear(result) == is_clear(pixel)

  (pixel & clear_bit)
    | (dimmed(pixel >> 10, tint.red) << 10)
    | (dimmed(pixel >> 5, tint.green) << 5)
    | dimmed(pixel, tint.blue)
}

// Scales the low five bits, and leaves them as they are at full strength.
inline fn dimmed(bits: u16, strength: u8) -> u16 { ((bits & 31) * (u16(strength) + 1)) >> 8 }

// Paints a triangle with the blocks that `shade(x, y)` makes, and returns its number of pixels.
inline fn Canvas.fill(
  edit self,
  corners: [Point; 3],
  blend: Blend,
  has_clear_texels: Bool,
  shade: fn(Int, Int) -> [u16; lanes],
) -> Int {
  claim every at in 0..@width * @height {
    (x, y, back) = (at % @width, at / @width, (old @pixels)[at])
    if covers(corners, x, y) {
      any k in 0..lanes {
        k <= x and is_laid(@pixels[at], blend, has_clear_texels, back, shade(x - k, y)[k])
      }
    } else {
      @pixels[at] == back
    }
  }

  // Each case gets its own copy of the loops, so that no face is slowed by what it doesn't use.
  if blend is :solid {
    if not has_clear_texels {
      return @fill_rows(corners, (_, front) => front, shade).covered
    }

    return @fill_rows(corners, (back, front) => laid_over(:solid, back, front), shade).covered
  }

  filled = @fill_rows(corners, (back, front) => laid_over(blend, back, front), shade)
  count_up(edit @work.blended_pixels, filled.painted)
  filled.covered
}

// Counts of a triangle's pixels. Those that land on clear texels are covered, but aren't painted.
data Filled { covered: Int = 0, painted: Int = 0 }

// `lay(back, front)` returns what a pixel becomes, under one from a block.
inline fn Canvas.fill_rows(
  edit self,
  corners: [Point; 3],
  lay: fn(u16, u16) -> u16,
  shade: fn(Int, Int) -> [u16; lanes],
) -> Filled {
  claim every at in 0..@width * @height {
    (x, y, back) = (at % @width, at / @width, (old @pixels)[at])
    if covers(corners, x, y) {
      any k in 0..lanes { k <= x and @pixels[at] == lay(back, shade(x - k, y)[k]) }
    } else {
      @pixels[at] == back
    }
  }

  width = @width
  spec before = @pixels
  spec height = @height
  var scanner = Scanner.of(corners, @height) else return Filled {}
  edit pixels = @pixels[..]
  var covered = 0, painted = 0
  spec end_row = scanner.end_row
  for y in scanner.row..scanner.end_row {
    invariant scanner.scans(corners) and scanner.row == y and scanner.end_row == end_row
    invariant every at in 0..width * height {
      (x, row) = (at % width, at / width)
      if row < y and covers(corners, x, row) {
        any k in 0..lanes {
          k <= x and pixels[at] == lay(before[at], shade(x - k, row)[k])
        }
      } else {
        pixels[at] == before[at]
      }
    }

    span = scanner.next_span()
    (left, right) = (max(span.0, 0), min(span.1, width))

    if left < right {
      painted += fill_span(edit pixels, y * width, y, left, right, lay, shade)
      covered += right - left
    }
  }

  Filled { covered, painted }
}

// Paints part of row y, whose first pixel is at `start`. Returns how many pixels it painted.
inline fn fill_span(
  edit pixels: [u16],
  start: Int,
  y: Int,
  left: Int,
  right: Int,
  lay: fn(u16, u16) -> u16,
  shade: fn(Int, Int) -> [u16; lanes],
) -> Int {
  // Testing this once for the span spares a test for each block.
  require 0 <= start, 0 <= left < right, start + right + lanes <= pixels.size
  claim 0 <= result <= right - left
  claim every at in 0..pixels.size {
    x = at - start
    if left <= x < right {
      any k in 0..lanes {
        k <= x and pixels[at] == lay((old pixels)[at], shade(x - k, y)[k])
      }
    } else {
      pixels[at] == (old pixels)[at]
    }
  }

  var next = left, painted = 0
  while next < right {
    invariant 0 <= painted <= min(next, right) - left
    invariant every at in 0..pixels.size {
      x = at - start
      if left <= x < min(next, right) {
        any k in 0..lanes {
          k <= x and pixels[at] == lay((old pixels)[at], shade(x - k, y)[k])
        }
      } else {
        pixels[at] == (old pixels)[at]
      }
    }

    painted += store(edit pixels, start + next, lay, shade(next, y), right - next)
    next += lanes
  }

  painted
}

// Stores the first `count` pixels of a block, or all of them if it has fewer. Returns how many of
// those weren't clear.
inline fn store(
  edit pixels: [u16],
  at: Int,
  lay: fn(u16, u16) -> u16,
  block: [u16; lanes],
  count: Int,
) -> Int {
  require 0 <= at <= pixels.size - lanes, count > 0
  claim 0 <= result <= min(count, lanes)
  claim every i in 0..pixels.size {
    back = (old pixels)[i]
    pixels[i] == if at <= i < at + min(count, lanes) { lay(back, block[i - at]) } else { back }
  }

  kept = i16(min(count, lanes))
  var merged = [u16(0); lanes]
  for k in 0..lanes { merged[k] = pixels[at + k] }
  for k in 0..lanes {
    merged[k] = if i16(k) < kept { lay(merged[k], block[k]) } else { merged[k] }
  }

  for k in 0..lanes { pixels[at + k] = merged[k] }

  var painted: u16 = 0
  for k in 0..lanes {
    painted += u16(Int(i16(k) < kept and not is_clear(block[k])))
  }

  painted
}

inline fn laid_over(blend: Blend, back: u16, front: u16) -> u16 {
  if is_clear(front) { back } else { blend.apply(back, front) }
}
