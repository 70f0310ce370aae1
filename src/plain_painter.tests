// A slow painter that asks of each pixel whether it's inside a triangle, for tests to compare with.

import ./packet { Packet, Point }
import ./picture { Color }

pub fn paint(packets: [Packet], width: Size, height: Size, background: Color) -> List<u16> {
  List.filled_by(width * height, at => {
    (x, y) = (at % width, at / width)
    packet = packets.last_where(each => covers(each.corners, x, y))
      else return packed(channels(background))
    pixel_of(packet)
  })
}

pub fn covers(corners: [Point; 3], x: Int, y: Int) -> Bool {
  // A center that's on an edge counts as being a hair to its right.
  sides = [0, 1, 2].map(i => {
    (from, to) = (corners[i], corners[(i + 1) % 3])
    side = side_of(from, to, x, y)
    if side != 0 { side } else { side_of(from, to, x + 1, y) }
  })

  sides.all(side => side > 0) or sides.all(side => side < 0)
}

// Returns four times the signed area between an edge and a pixel's center.
pub fn side_of(from: Point, to: Point, x: Int, y: Int) -> Int {
  (Int(to.x) - from.x) * (2 * (y - from.y) + 1) - (Int(to.y) - from.y) * (2 * (x - from.x) + 1)
}

fn pixel_of(packet: Packet) -> u16 {
  match packet.paint {
    :flat(color) => packed(channels(color))
  }
}

fn channels(color: Color) -> List<Int> { [color.red, color.green, color.blue] }

fn packed(rgb: [Int]) -> u16 { u16(rgb[0] / 8 * 1024 + rgb[1] / 8 * 32 + rgb[2] / 8) }
