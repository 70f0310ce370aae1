// A slow painter that asks of each pixel whether it's inside a triangle, for tests to compare with.

import ../../src/blend { Blend }
import ../../src/packet { Coordinates, Packet, Point }
import ../../src/picture { Color }
import ../../src/texture { Texture }

// Texture 0 is the whole pattern, texture 1 has holes in it, and texture 2 is a corner of it.
const pattern_sizes = [(32, 8), (32, 8), (2, 4)]

// Every textured packet in these tests is painted with this pattern, which repeats.
fn pattern(texture: Int, u: Int, v: Int) -> Color {
  (width, height) = pattern_sizes[texture]
  Color(u8(u % width * 8), u8(v % height * 32), 255)
}

fn is_hole(texture: Int, u: Int, v: Int) -> Bool { texture == 1 and (u % 32 + v % 8) % 3 == 0 }

pub fn pattern_textures() -> List<Texture> {
  // This has the same 15 bits as one of the pattern's colors.
  clear = Color(9, 0, 255)
  [0, 1, 2].map(texture => {
    (width, height) = pattern_sizes[texture]
    colors = List.filled_by(width * height, at => {
      (u, v) = (at % width, at / width)
      if is_hole(texture, u, v) { clear } else { pattern(texture, u, v) }
    })

    Texture(width, height, colors, clear)
  })
}

pub fn paint(packets: [Packet], width: Size, height: Size, background: Color) -> List<u16> {
  List.filled_by(width * height, at => {
    (x, y) = (at % width, at / width)
    var pixel = packed(channels(background))
    for packet in packets {
      if paints(packet, x, y) { pixel = mixed(packet.blend, pixel, pixel_of(packet, x, y)) }
    }

    pixel
  })
}

fn mixed(blend: Blend, back: u16, front: u16) -> u16 {
  u16([1024, 32, 1].sum(place => {
    (b, f) = (Int(back) / place % 32, Int(front) / place % 32)
    level = match blend {
      :solid => f
      :half => (b + f) / 2
      :add => b + f
      :subtract => b - f
      :quarter => b + f / 4
    }

    level.clamp(0, 31) * place
  }))
}

pub fn paints(packet: Packet, x: Int, y: Int) -> Bool {
  if not covers(packet.corners, x, y) { return false }
  :textured(mapping) = packet.paint else return true
  u = texel_at(packet.corners, mapping.u, x, y)
  v = texel_at(packet.corners, mapping.v, x, y)
  not is_hole(mapping.texture, u, v)
}

pub fn covers(corners: [Point; 3], x: Int, y: Int) -> Bool {
  // A center that's on an edge counts as being a hair to its right.
  sides = [0, 1, 2].map(i => {
    (from, to) = (corners[i], corners[(i + 1) % 3])
    side = side_of(from, to, x, y)
    if side != 0 { side } else { side_of(from, to, x + 1, y) }
  })

  sides.all(side => side > 0) or sides.all(side => side < 0)
}

// Returns four times the signed area between an edge and a pixel's center.
fn side_of(from: Point, to: Point, x: Int, y: Int) -> Int {
  (Int(to.x) - from.x) * (2 * (y - from.y) + 1) - (Int(to.y) - from.y) * (2 * (x - from.x) + 1)
}

fn pixel_of(packet: Packet, x: Int, y: Int) -> u16 {
  match packet.paint {
    :flat(color) => packed(channels(color))
    :smooth(colors) => packed([0, 1, 2].map(channel => {
      level = blended(packet.corners, colors.map(color => channels(color)[channel]), x, y)
      (level + bayer[y % 4][x % 4] / 2 - 4).clamp(0, 255)
    }))
    :textured(mapping) => {
      u = texel_at(packet.corners, mapping.u, x, y)
      v = texel_at(packet.corners, mapping.v, x, y)
      (texel, tint) = (channels(pattern(mapping.texture, u, v)), channels(mapping.tint))
      packed([0, 1, 2].map(channel => texel[channel] / 8 * 8 * (tint[channel] + 1) / 256))
    }
  }
}

const bayer = [[0, 8, 2, 10], [12, 4, 14, 6], [3, 11, 1, 9], [15, 7, 13, 5]]

// Weighs each corner's level by the area that's opposite it.
fn weighted(corners: [Point; 3], levels: [Int], x: Int, y: Int) -> i128 {
  [0, 1, 2].sum(i => levels[i] * side_of(corners[(i + 1) % 3], corners[(i + 2) % 3], x, y))
}

// Returns the texel that's exactly under a pixel's center, along one axis.
fn texel_at(corners: [Point; 3], coordinates: Coordinates, x: Int, y: Int) -> Int {
  total = weighted(corners, coordinates.corners.map(at => Int(at)), x, y)
  min(Int(total / weighted(corners, [256, 256, 256], x, y)), Int(coordinates.last))
}

// The console steps a color from the first corner by half pixels, on slopes with 24 fraction bits.
fn blended(corners: [Point; 3], levels: [Int], x: Int, y: Int) -> Int {
  unit = i128(1 << 24)
  whole = weighted(corners, [1, 1, 1], x, y)
  here = weighted(corners, levels, x, y)
  across = (weighted(corners, levels, x + 1, y) - here) * unit / (2 * whole)
  down = (weighted(corners, levels, x, y + 1) - here) * unit / (2 * whole)
  level =
    unit * levels[0] + across * (2 * (x - corners[0].x) + 1) + down * (2 * (y - corners[0].y) + 1)
  expect (level - here * unit / whole).abs() <= unit / 64
  Int((level + unit / 32) / unit)
}

fn channels(color: Color) -> List<Int> { [color.red, color.green, color.blue] }

fn packed(rgb: [Int]) -> u16 { u16(rgb[0] / 8 * 1024 + rgb[1] / 8 * 32 + rgb[2] / 8) }
