// What a packet paints on each pixel that it covers, one at a time. Nothing here runs, and the
// claims on `Canvas` use its words.

part of painter

// What the pixel `back` becomes when a packet is drawn.
pub spec fn pixel_after(packet: Packet, textures: [Texture], x: Int, y: Int, back: u16) -> u16 {
  opaque

  claim if back < 1 << 15 { result < 1 << 15 }

  if not covers(packet.corners, x, y) { return back }
  laid_over(packet.blend, back, pixel_of(packet, textures, x, y))
}

// What a packet would paint if it were solid.
pub spec fn pixel_of(packet: Packet, textures: [Texture], x: Int, y: Int) -> u16 {
  opaque
  match packet.paint {
    :flat(color) => color.pixel()
    :smooth(colors) => smooth_pixel(packet.corners, colors, x, y)
    :textured(mapping) => {
      texture = textures.get(mapping.texture) else return 0
      textured_pixel(packet.corners, mapping, texture, x, y)
    }
  }
}

// A clear texel leaves a pixel as it was, whatever the tint or blend. Any other pixel is blended.
pub proof fn only_clear_texels_are_skipped(
  packet: Packet,
  textures: [Texture],
  x: Int,
  y: Int,
  back: u16,
) {
  require packet.paint.is_loaded(textures.size), covers(packet.corners, x, y)

  spec is_skipped = packet.paint is :textured(mapping)
    and is_clear(
      textures[mapping.texture].pixel_at(
        texel_under(packet.corners, mapping.u, x, y),
        texel_under(packet.corners, mapping.v, x, y),
      )
    )
  claim pixel_after(packet, textures, x, y, back)
    == if is_skipped { back } else { packet.blend.apply(back, pixel_of(packet, textures, x, y)) }
}

// A packet of a textured face, whole or cut, shows only texels that the face was given.
pub proof fn shows_only_its_texels(
  packet: Packet,
  face: Mapping,
  textures: [Texture],
  x: Int,
  y: Int,
) {
  require packet.paint.is_part_of(:textured(face)), face.texture < textures.size
  require 0 <= x < 4096, 0 <= y < 4096, covers(packet.corners, x, y)
  claim any texel: Texel {
    face.has_texel(texel.u, texel.v)
      and pixel_of(packet, textures, x, y)
        == tinted(textures[face.texture].pixel_at(texel.u, texel.v), face.tint)
  }

  covered_is_inside(packet.corners, x, y)
  if packet.paint is :textured(piece) {
    texel_is_exact(packet.corners, piece.u, x, y, 0)  // The column is one of the piece's,
    texel_is_exact(packet.corners, piece.v, x, y, 0)  // and so is the row.
    texel = Texel(
      u8(texel_under(packet.corners, piece.u, x, y)),
      u8(texel_under(packet.corners, piece.v, x, y)),
    )
    prove pixel_of(packet, textures, x, y)
      == tinted(textures[face.texture].pixel_at(texel.u, texel.v), face.tint)
  }
}

spec fn smooth_pixel(corners: [Point; 3], colors: [Color; 3], x: Int, y: Int) -> u16 {
  if doubled_area(corners) == 0 { return 0 }
  [a, b, c] = colors
  red = Gradient(corners, [a.red, b.red, c.red])
  green = Gradient(corners, [a.green, b.green, c.green])
  blue = Gradient(corners, [a.blue, b.blue, c.blue])
  dithered_pixel(red, green, blue, x, y)
}

spec fn dithered_pixel(red: Gradient, green: Gradient, blue: Gradient, x: Int, y: Int) -> u16 {
  opaque
  offset = dither_tile[y.floor_mod(4)][x.floor_mod(4)]
  u16(
    (dithered(red.level_at(x, y), offset) << 10)
      | (dithered(green.level_at(x, y), offset) << 5)
      | dithered(blue.level_at(x, y), offset)
  )
}

spec fn textured_pixel(
  corners: [Point; 3],
  mapping: PacketMapping,
  texture: Texture,
  x: Int,
  y: Int,
) -> u16 {
  opaque
  u = texel_under(corners, mapping.u, x, y)
  v = texel_under(corners, mapping.v, x, y)
  tinted(texture.pixel_at(u, v), mapping.tint)
}

spec fn sampled_pixel(
  u: TextureAxis,
  v: TextureAxis,
  texture: Texture,
  tint: Color,
  x: Int,
  y: Int,
  lane: u64,
) -> u16 {
  opaque
  tinted(texture.pixel_at(u.texel(x, y, lane), v.texel(x, y, lane)), tint)
}

// Whether a pixel is `front` laid over `back`. That needn't be so if `front` is clear, and the
// painter was told that nothing would be.
spec fn is_laid(pixel: u16, blend: Blend, has_clear_texels: Bool, back: u16, front: u16) -> Bool {
  opaque
  pixel == laid_over(blend, back, front) or (is_clear(front) and not has_clear_texels)
}
