// A model and a camera are turned by the angles that they're given.

import polycon { Camera, Model, Position, Rotation, Vertex }
import ./helpers/float_turning { rotate, rotate_back }
import ./helpers/meshes { triangle }
import ./helpers/packets { processed }

test "corners land within two pixels of where floating point puts them" (
  look: Rotation,
  spin: Rotation,
  eye: Vertex,
) {
  var offset = [150.0, -90.0, 1000.0]
  rotate(edit offset, look)
  whole = offset.map(part => i32(part.to_int() else panic("it's finite")))
  position = Position(whole[0] + eye.x, whole[1] + eye.y, whole[2] + eye.z)
  camera = Camera { position: Position(eye.x, eye.y, eye.z), rotation: look }
  vertices = [Vertex(200, 0, 0), Vertex(0, 200, 0), Vertex(0, 0, 200)]

  unit = processed(Model { ..triangle(vertices, position), rotation: spin }, camera)
  for at, vertex in vertices {
    var exact = [F64(vertex.x), F64(vertex.y), F64(vertex.z)]
    rotate(edit exact, spin)
    for axis in 0..3 { exact[axis] += F64(whole[axis]) }
    rotate_back(edit exact, look)

    point = unit.vertices[at].on_screen
    expect (160.0 + 256.0 * exact[0] / exact[2] - F64(point.x)).abs() < 2.0
    expect (120.0 - 256.0 * exact[1] / exact[2] - F64(point.y)).abs() < 2.0
  }
}
