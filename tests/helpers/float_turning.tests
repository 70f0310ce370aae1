// Turns points in floating point, and shares none of the package's arithmetic.

import math { tau }
import polycon { Position, Rotation, Vertex }

// Turns axis `from` toward axis `to`.
fn turn(edit point: [F64], from: Size, to: Size, angle: Int) {
  radians = F64(angle) * tau / 4096.0
  (a, b) = (point[from], point[to])
  point[from] = a * radians.cos() - b * radians.sin()
  point[to] = a * radians.sin() + b * radians.cos()
}

pub fn rotate(edit point: [F64], rotation: Rotation) {
  turn(edit point, 1, 0, rotation.roll % 4096)
  turn(edit point, 2, 1, rotation.pitch % 4096)
  turn(edit point, 2, 0, rotation.yaw % 4096)
}

pub fn rotate_back(edit point: [F64], rotation: Rotation) {
  turn(edit point, 0, 2, rotation.yaw % 4096)
  turn(edit point, 1, 2, rotation.pitch % 4096)
  turn(edit point, 0, 1, rotation.roll % 4096)
}

// Returns the vertex that a model needs, to have a corner at this place in the world.
pub fn vertex_at(place: Position, origin: Position, rotation: Rotation) -> Vertex {
  var offset = [F64(place.x - origin.x), F64(place.y - origin.y), F64(place.z - origin.z)]
  rotate_back(edit offset, rotation)
  whole = offset.map(part => i16(rounded(part)))
  Vertex(whole[0], whole[1], whole[2])
}

pub fn rounded(number: F64) -> i32 { i32(number.round().to_int() else panic("it's finite")) }
