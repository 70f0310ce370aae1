// The matrix that turns a model's mesh, in the coarse precision of angle.stet.
// Products are rounded down at each step, which is what makes slowly turning models tremble.

import ./angle {
  Rotation, coarse_bits, coarse_one, cosine, quarter_sines, quarter_turn, sine, turned,
}
import ./vector { Vector }

part proofs/matrix

const one = coarse_one

// A matrix only turns a mesh's vertex, or the sum of two to find the mesh's middle.
const max_vertex = 1 << 15
const max_turned = 2 * max_vertex

// No entry is really much above one, but this limit is easy to prove, and rules out overflow.
pub type Matrix { rows: [[i32; 3]; 3] }
  claim are_within(@rows, 9 * one)

spec fn are_within(rows: [[i32; 3]; 3], limit: Int) -> Bool {
  is_within(rows[0], limit) and is_within(rows[1], limit) and is_within(rows[2], limit)
}

spec fn is_within(row: [i32; 3], limit: Int) -> Bool {
  Vector { x: row[0], y: row[1], z: row[2] }.is_within(limit)
}

pub const identity = Matrix { rows: [[one, 0, 0], [0, one, 0], [0, 0, one]] }

pub fn Matrix.rotating(rotation: Rotation) -> Matrix {
  claim never panics

  var matrix = about_y(rotation.yaw)

  // Most models stand upright, and skip both products.
  if rotation.pitch != 0 { matrix = matrix.times(about_x(rotation.pitch)) }
  if rotation.roll != 0 { matrix = matrix.times(about_z(rotation.roll)) }
  matrix
}

fn about_x(angle: Int) -> Matrix {
  (sin, cos) = (sine(angle).coarse, cosine(angle).coarse)
  Matrix { rows: [[one, 0, 0], [0, cos, sin], [0, -sin, cos]] }
}

fn about_y(angle: Int) -> Matrix {
  (sin, cos) = (sine(angle).coarse, cosine(angle).coarse)
  Matrix { rows: [[cos, 0, sin], [0, one, 0], [-sin, 0, cos]] }
}

fn about_z(angle: Int) -> Matrix {
  (sin, cos) = (sine(angle).coarse, cosine(angle).coarse)
  Matrix { rows: [[cos, sin, 0], [-sin, cos, 0], [0, 0, one]] }
}

// Returns the matrix that applies `first`, and then this one.
fn Matrix.times(self, first: Matrix) -> Matrix {
  proved require are_within(@rows, 3 * one) and are_within(first.rows, one)
  claim if are_within(@rows, one) { are_within(result.rows, 3 * one) }

  Matrix {
    rows: [row_times(@rows[0], first), row_times(@rows[1], first), row_times(@rows[2], first)],
  }
}

fn row_times(row: [i32; 3], matrix: Matrix) -> [i32; 3] {
  proved require is_within(row, 3 * one) and are_within(matrix.rows, one)
  claim is_within(result, 9 * one)
  claim if is_within(row, one) { is_within(result, 3 * one) }

  ([a, b, c], vector) = (matrix.columns(), Vector { x: row[0], y: row[1], z: row[2] })
  [i32(dot(a, vector)), i32(dot(b, vector)), i32(dot(c, vector))]
}

fn Matrix.columns(self) -> [[i32; 3]; 3] {
  [a, b, c] = @rows
  [[a[0], b[0], c[0]], [a[1], b[1], c[1]], [a[2], b[2], c[2]]]
}

pub inline fn Matrix.apply(self, vector: Vector) -> Vector {
  proved require vector.is_within(max_turned)
  claim never panics
  claim result.is_within(27 * max_turned)
  claim if vector.is_within(max_vertex) { result.is_within(1 << 20) }

  Vector { x: dot(@rows[0], vector), y: dot(@rows[1], vector), z: dot(@rows[2], vector) }
}

inline fn dot(row: [i32; 3], vector: Vector) -> Int {
  proved require is_within(row, 9 * one) and vector.is_within(max_turned)
  claim if is_within(row, one) and vector.is_within(one) { result.abs() <= 3 * one }
  claim if is_within(row, one) and vector.is_within(3 * one) { result.abs() <= 9 * one }

  (row[0] * vector.x + row[1] * vector.y + row[2] * vector.z) >> coarse_bits
}

// Whole quarter turns lose nothing to rounding.
pub proof fn quarter_turns_are_exact(rotation: Rotation, vector: Vector) {
  require is_by_quarters(rotation), vector.is_within(max_turned)

  spec moved = Matrix.rotating(rotation).apply(vector)
  claim (moved.x, moved.y, moved.z) == turned_by_quarters(vector, rotation)

  // Each of the three turns is exact, and so is each product.
  yawing = about_y(rotation.yaw)
  pitching = about_x(rotation.pitch)
  rolled = about_z(rotation.roll).apply(vector)
  roll_is_exact(
    if rotation.pitch != 0 { yawing.times(pitching) } else { yawing },
    rotation.roll,
    vector,
  )
  pitch_is_exact(yawing, rotation.pitch, rolled)
  yaw_is_exact(rotation.yaw, pitching.apply(rolled))
}

pub spec fn is_by_quarters(rotation: Rotation) -> Bool {
  Rotation { yaw, pitch, roll } = rotation
  yaw % quarter_turn == 0 and pitch % quarter_turn == 0 and roll % quarter_turn == 0
}

// Where whole quarter turns take a vector. They only swap and negate its parts.
pub spec fn turned_by_quarters(vector: Vector, rotation: Rotation) -> (Int, Int, Int) {
  (rolled_y, rolled_x) = turned(vector.y, vector.x, rotation.roll)
  (pitched_z, y) = turned(vector.z, rolled_y, rotation.pitch)
  (z, x) = turned(pitched_z, rolled_x, rotation.yaw)
  (x, y, z)
}
