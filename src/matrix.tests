const right = Vector { x: 100, y: 0, z: 0 }
const up = Vector { x: 0, y: 100, z: 0 }
const ahead = Vector { x: 0, y: 0, z: 100 }

test "yaw turns right, pitch turns up and roll leans right" {
  expect Matrix.rotating(Rotation { yaw: 1024 }).apply(ahead) == right
  expect Matrix.rotating(Rotation { pitch: 1024 }).apply(ahead) == up
  expect Matrix.rotating(Rotation { roll: 1024 }).apply(up) == right
}

test "roll comes first, and yaw last" {
  expect Matrix.rotating(Rotation { yaw: 1024, pitch: 1024 }).apply(ahead) == up
  expect Matrix.rotating(Rotation { pitch: 1024, roll: 1024 }).apply(up) == right
}

// Each column is where the matrix takes one of the mesh's axes.
test "a turned mesh keeps its size and its right angles, apart from rounding" (
  rotation: Rotation,
  x: i8,
  y: i8,
  z: i8,
) {
  matrix = Matrix.rotating(rotation)
  moved = matrix.apply(Vector { x, y, z })
  for axis, part in [x, y, z] {
    expect (dot(matrix.columns()[axis], moved) - part).abs() <= 3
  }
}
