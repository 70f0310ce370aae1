const right = Vector { x: 100, y: 0, z: 0 }
const up = Vector { x: 0, y: 100, z: 0 }
const ahead = Vector { x: 0, y: 0, z: 100 }

test "yaw turns right, pitch turns up and roll leans right" {
  expect Matrix.rotating(Rotation { yaw: 1024 }).apply(ahead) == right
  expect Matrix.rotating(Rotation { pitch: 1024 }).apply(ahead) == up
  expect Matrix.rotating(Rotation { roll: 1024 }).apply(up) == right
}

test "roll comes first, and yaw last" {
  expect Matrix.rotating(Rotation { yaw: 1024, pitch: 1024 }).apply(ahead) == up
  expect Matrix.rotating(Rotation { pitch: 1024, roll: 1024 }).apply(up) == right
}

test "a transpose undoes a rotation, apart from rounding" (
  rotation: Rotation,
  x: i8,
  y: i8,
  z: i8,
) {
  matrix = Matrix.rotating(rotation)
  start = Vector { x, y, z }
  error = matrix.transposed().apply(matrix.apply(start)).minus(start)
  expect [error.x, error.y, error.z].all(part => part.abs() <= 3)
}
