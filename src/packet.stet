// What the geometry unit tells the painter. A packet has everything that's needed to draw one
// triangle, so the caller's models are free to change while it waits.

import ./blend { Blend }
import ./picture { Color }

// A corner between pixels, from the top left of the screen. It has no fraction and no depth.
pub data Point { x: i16, y: i16 }

// A smooth triangle shades between the colors of its corners, and is dithered.
pub type Paint = flat(Color) | smooth([Color; 3]) | textured(Mapping)

// Whether a pipeline with this many textures can paint it.
pub spec fn Paint.is_loaded(self, texture_count: Int) -> Bool {
  if self is :textured(mapping) { mapping.texture < texture_count } else { true }
}

// `texture` indexes the pipeline's textures, and its colors are multiplied by the tint.
pub data Mapping { texture: u16, corners: [Texel; 3], tint: Color = Color(255, 255, 255) }

// A corner between texels, from the top left of a texture, which repeats.
pub data Texel { u: u8, v: u8 }

pub fn Texel.new(u: u8, v: u8) -> Texel { Texel { u, v } }

// Whether a texel was given to a face whose corners have these coordinates, along one axis.
pub spec fn is_mapped(texel: Int, coordinates: [u8; 3]) -> Bool {
  [a, b, c] = coordinates
  min(a, min(b, c)) <= texel < max(a, max(b, c)) or (texel == a and texel == b and texel == c)
}

pub spec fn Mapping.has_texel(self, u: Int, v: Int) -> Bool {
  [a, b, c] = @corners
  is_mapped(u, [a.u, b.u, c.u]) and is_mapped(v, [a.v, b.v, c.v])
}

// A cut can fall inside a texel, and close to the camera one texel is hundreds of pixels.
pub const subtexels = 256

// Where a triangle's corners are along one axis of its texture, in subtexels. It shows no texel
// past `last`, even if it lies wholly on the line where that one ends.
pub data Coordinates { corners: [u16; 3], last: u8 }

// Returns those of a whole face.
pub inline fn Coordinates.new(texels: [u8; 3]) -> Coordinates {
  claim every at in 0..3 { result.corners[at] == texels[at] * subtexels }
  claim every texel: Int { result.has_texel(texel) == is_mapped(texel, texels) }

  // The highest is where the last texel ends. But if all three are the same, they name the texel
  // that starts there.
  [a, b, c] = texels
  last = if a == b and b == c { a } else { max(a, max(b, c)) - 1 }
  Coordinates { corners: [u16(a) * subtexels, u16(b) * subtexels, u16(c) * subtexels], last }
}

pub spec fn Coordinates.has_texel(self, texel: Int) -> Bool {
  [a, b, c] = @corners
  min(a, min(b, c)) / subtexels <= texel < @last or texel == @last
}

// The paint of a whole face, or of a piece of one.
pub type PacketPaint = flat(Color) | smooth([Color; 3]) | textured(PacketMapping)

pub data PacketMapping { texture: u16, u: Coordinates, v: Coordinates, tint: Color }

pub inline fn PacketPaint.new(whole: Paint) -> PacketPaint {
  claim result.is_part_of(whole)

  match whole {
    :flat(color) => :flat(color)
    :smooth(colors) => :smooth(colors)
    :textured(Mapping { texture, corners: [a, b, c], tint }) => {
      (u, v) = (Coordinates([a.u, b.u, c.u]), Coordinates([a.v, b.v, c.v]))
      :textured(PacketMapping { texture, u, v, tint })
    }
  }
}

pub spec fn PacketPaint.is_loaded(self, texture_count: Int) -> Bool {
  if self is :textured(mapping) { mapping.texture < texture_count } else { true }
}

// Whether it's the same kind of paint as `whole`, and has no texel that `whole` lacks.
pub spec fn PacketPaint.is_part_of(self, whole: Paint) -> Bool {
  opaque
  match whole {
    :flat(color) => self == :flat(color)
    :smooth(_) => self is :smooth(_)
    :textured(outer) => self is :textured(inner)
      and inner.texture == outer.texture
      and inner.tint == outer.tint
      and every texel: Texel {
        if inner.u.has_texel(texel.u) and inner.v.has_texel(texel.v) {
          outer.has_texel(texel.u, texel.v)
        }
      }
  }
}

// A higher bucket is farther away.
pub data Packet { bucket: u16, corners: [Point; 3], paint: PacketPaint, blend: Blend = :solid }

// Returns twice a triangle's area, which is negative if its corners run counterclockwise.
pub fn doubled_area(corners: [Point; 3]) -> Int {
  [a, b, c] = corners
  (Int(b.x) - a.x) * (Int(c.y) - a.y) - (Int(c.x) - a.x) * (Int(b.y) - a.y)
}
