// The console's pictures, which have 15 bits of color for each pixel, and no depth.

// A packet holds a coordinate in 16 bits, and needs room there for corners that are off the screen.
pub type Side = Int where 1 <= it <= 4096

// A picture keeps the top five bits of each channel.
pub data Color { red: u8, green: u8, blue: u8 }

pub fn Color.new(red: u8, green: u8, blue: u8) -> Color { Color { red, green, blue } }

// Returns the color as a picture stores it.
pub fn Color.pixel(self) -> u16 {
  (u16(@red >> 3) << 10) | (u16(@green >> 3) << 5) | u16(@blue >> 3)
}

fn color_of(pixel: u16) -> Color { Color(widen(pixel >> 10), widen(pixel >> 5), widen(pixel)) }

// Stretches the low five bits to eight, so that 31 becomes 255.
fn widen(bits: u16) -> u8 {
  level = u8(bits & 31)
  (level << 3) | (level >> 2)
}

// The pixels are in rows from the top left, and each is 0rrrrrgggggbbbbb in binary.
pub data Picture { width: Side, height: Side, pixels: List<u16> }
  where pixels.size == width * height

pub fn Picture.color_at(self, x: Size, y: Size) -> Color {
  require x < @width, y < @height

  color_of(@pixels[y * @width + x])
}

// Returns four bytes for each pixel, as a canvas or a GPU's texture takes them.
pub fn Picture.rgba(self) -> List<u8> {
  var bytes = List<u8>()
  for pixel in @pixels {
    color = color_of(pixel)
    bytes.extend([color.red, color.green, color.blue, 255])
  }

  bytes
}

// Returns the contents of a 16-bit .bmp file.
pub fn Picture.bmp(self) -> List<u8> {
  info_size: u32 = 40
  pixels_offset = 14 + info_size
  pixels_size = u32((@width * 2).round_up(4) * @height)

  var file = copy "BM".bytes
  for field in [pixels_offset + pixels_size, 0, pixels_offset] { file.put_le32(field) }
  for field in [info_size, u32(@width), u32(@height)] { file.put_le32(field) }
  file.put_le16(1)     // There is one plane,
  file.put_le16(16)    // with 16 bits for each pixel.
  file.grow_by(24, 0)  // It has no compression, resolution or palette.

  for y in reverse 0..@height {
    for pixel in @pixels[y * @width..(y + 1) * @width] { file.put_le16(pixel) }
    if @width % 2 == 1 { file.put_le16(0) }
  }

  file
}
