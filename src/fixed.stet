// The geometry unit's arithmetic: whole-number vectors, and matrices with 12 fraction bits.
// Products are rounded down at each step, which is what makes slowly moving models tremble.

import math { tau }

const fraction_bits = 12

// The fixed-point number 1.0.
pub const one = 1 << fraction_bits

// The number of angle steps in a circle.
pub const full_turn = 4096

// x is to the right, y is up and z is ahead.
pub data Vector { x: Int, y: Int, z: Int }

pub fn Vector.plus(self, other: Vector) -> Vector {
  Vector { x: @x + other.x, y: @y + other.y, z: @z + other.z }
}

pub fn Vector.minus(self, other: Vector) -> Vector {
  Vector { x: @x - other.x, y: @y - other.y, z: @z - other.z }
}

// Angles in 4096ths of a turn, which wrap around. For something that faces along z, a positive roll
// lowers its right side, then pitch raises its nose, and then yaw turns it to the right.
pub data Rotation { yaw: Int = 0, pitch: Int = 0, roll: Int = 0 }

// This table is worked out at build time, so no float is used at run time.
const sines: List<i16> = List.filled_by(full_turn, angle => rounded_sine(angle))

fn rounded_sine(angle: Int) -> i16 {
  exact = (F64(angle) * tau / F64(full_turn)).sin() * F64(one)
  i16(exact.round().to_int() else panic("a sine is finite"))
}

pub fn sine(angle: Int) -> i32 { sines[angle.floor_mod(full_turn)] }

pub fn cosine(angle: Int) -> i32 { sine(angle.floor_mod(full_turn) + full_turn / 4) }

pub data Matrix { rows: [[i32; 3]; 3] }

pub const identity = Matrix { rows: [[one, 0, 0], [0, one, 0], [0, 0, one]] }

pub fn Matrix.rotating(rotation: Rotation) -> Matrix {
  var matrix = about_y(sine(rotation.yaw), cosine(rotation.yaw))

  // Most models stand upright, and skip both products.
  if rotation.pitch != 0 {
    matrix = matrix.times(about_x(sine(rotation.pitch), cosine(rotation.pitch)))
  }

  if rotation.roll != 0 {
    matrix = matrix.times(about_z(sine(rotation.roll), cosine(rotation.roll)))
  }

  matrix
}

fn about_x(sin: i32, cos: i32) -> Matrix {
  Matrix { rows: [[one, 0, 0], [0, cos, sin], [0, -sin, cos]] }
}

fn about_y(sin: i32, cos: i32) -> Matrix {
  Matrix { rows: [[cos, 0, sin], [0, one, 0], [-sin, 0, cos]] }
}

fn about_z(sin: i32, cos: i32) -> Matrix {
  Matrix { rows: [[cos, sin, 0], [-sin, cos, 0], [0, 0, one]] }
}

// Returns the matrix that applies `first`, and then this one.
fn Matrix.times(self, first: Matrix) -> Matrix {
  var rows = [[i32(0); 3]; 3]
  for i in 0..3 {
    for j in 0..3 {
      column = Vector { x: first.rows[0][j], y: first.rows[1][j], z: first.rows[2][j] }
      rows[i][j] = i32(dot(@rows[i], column))
    }
  }

  Matrix { rows }
}

// The transpose of a rotation undoes it.
pub fn Matrix.transposed(self) -> Matrix {
  var rows = @rows
  for i in 0..3 {
    for j in 0..3 { rows[i][j] = @rows[j][i] }
  }

  Matrix { rows }
}

pub inline fn Matrix.apply(self, vector: Vector) -> Vector {
  Vector { x: dot(@rows[0], vector), y: dot(@rows[1], vector), z: dot(@rows[2], vector) }
}

inline fn dot(row: [i32; 3], vector: Vector) -> Int {
  (row[0] * vector.x + row[1] * vector.y + row[2] * vector.z) >> fraction_bits
}
