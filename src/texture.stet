// Small pictures that are stretched over faces.

import ./picture { Color }

// A texture's coordinates are bytes, and it repeats by masking them.
const max_side = 256

// A clear texel has the bit that a color's 15 leave free.
pub const clear_bit: u16 = 1 << 15

pub inline fn is_clear(texel: u16) -> Bool { texel >= clear_bit }

// The pixels are laid out as a Picture's are, but for those that are clear.
pub type Texture {
  internal readonly width: u16,
  internal readonly height: u16,
  internal readonly pixels: List<u16>,
  internal readonly has_clear_texels: Bool,
}
  claim is_side(@width) and is_side(@height) and @pixels.size == @width * @height
  claim @has_clear_texels == any pixel in @pixels { is_clear(pixel) }

// A texture repeats.
internal spec fn Texture.pixel_at(self, u: Int, v: Int) -> u16 {
  opaque

  claim @has_clear_texels or not is_clear(result)

  @pixels.get(v % @height * @width + u % @width) else 0
}

pub data BadTexture { width: Int, height: Int, colors: Size }

BadTexture is Shown {
  fn text(self) -> Text {
    "a texture's sides must be powers of two up to {max_side}, with a color for each texel, "
      + "but this one is {@width} by {@height} with {@colors} colors"
  }
}

// The colors are in rows from the top left. Those that are exactly `clear` are never painted.
pub fn Texture.new(width: Int, height: Int, colors: [Color], clear: Color? = none) -> Texture
    fails BadTexture {
  spec sides = [1, 2, 4, 8, 16, 32, 64, 128, 256]

  claim never panics
  claim succeeds == (sides.has(width) and sides.has(height) and colors.size == width * height)
  claim if succeeds {
    result.width == width and result.height == height and every at, color in colors {
      is_clear(result.pixels[at]) == (color == clear)
        and (color == clear or result.pixels[at] == color.pixel())
    }
  }

  if not (is_side(width) and is_side(height) and colors.size == width * height) {
    fail BadTexture { width, height, colors: colors.size }
  }

  pixels = colors.map(color => if color == clear { clear_bit } else { color.pixel() })
  has_clear_texels = pixels.any(is_clear)
  Texture { width: u16(width), height: u16(height), pixels, has_clear_texels }
}

fn is_side(length: Int) -> Bool { 1 <= length <= max_side and length.is_power_of_two() }
