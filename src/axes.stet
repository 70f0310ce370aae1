// The camera's own axes. They're finer than a model's matrix, and keep a corner's fraction, since
// close to the camera one unit is many pixels.

import ./fixed { Rotation, Vector, full_turn, max_offset, quarter_turn, rounded_sine, subunits }

const fine_one = 1 << 24

type Sine = i32 where -fine_one <= it <= fine_one

const sines: List<Sine> = List.filled_by(full_turn, angle => i32(rounded_sine(angle, fine_one)))

fn sine_and_cosine(angle: Int) -> (Sine, Sine) {
  wrapped = angle.floor_mod(full_turn)
  (sines[wrapped], sines[(wrapped + quarter_turn) % full_turn])
}

// No part of an axis is really much above one, but this limit is easy to prove.
type Part = i32 where -2 * fine_one <= it <= 2 * fine_one

// A direction in the world.
data Axis { x: Part, y: Part, z: Part }

pub type Axes { right: Axis, up: Axis, ahead: Axis }

pub fn Axes.new(rotation: Rotation) -> Axes {
  claim never panics

  (sin_yaw, cos_yaw) = sine_and_cosine(rotation.yaw)
  (sin_pitch, cos_pitch) = sine_and_cosine(rotation.pitch)
  (sin_roll, cos_roll) = sine_and_cosine(rotation.roll)

  // This is the way up before the roll.
  (up_x, up_z) = (times(sin_yaw, -sin_pitch), times(cos_yaw, -sin_pitch))
  Axes {
    right: Axis {
      x: times(cos_roll, cos_yaw) - times(sin_roll, up_x),
      y: -times(sin_roll, cos_pitch),
      z: -times(cos_roll, sin_yaw) - times(sin_roll, up_z),
    },
    up: Axis {
      x: times(cos_roll, up_x) + times(sin_roll, cos_yaw),
      y: times(cos_roll, cos_pitch),
      z: times(cos_roll, up_z) - times(sin_roll, sin_yaw),
    },
    ahead: Axis { x: times(sin_yaw, cos_pitch), y: sin_pitch, z: times(cos_yaw, cos_pitch) },
  }
}

fn times(a: Sine, b: Sine) -> Sine { i32(Int(a) * b / fine_one) }

// Takes a way along the world's axes in whole units, and returns it along these in subunits.
pub inline fn Axes.measure(self, offset: Vector) -> Vector {
  proved require offset.is_within(max_offset)
  claim never panics
  claim result.is_within(6 * max_offset * subunits)

  Vector { x: @right.measure(offset), y: @up.measure(offset), z: @ahead.measure(offset) }
}

inline fn Axis.measure(self, offset: Vector) -> Int {
  proved require offset.is_within(max_offset)

  (@x * offset.x + @y * offset.y + @z * offset.z).floor_div(fine_one / subunits)
}

// The same way with no rounding, in much smaller parts.
pub spec fn Axes.exact(self, offset: Vector) -> (Int, Int, Int) {
  (@right.exact(offset), @up.exact(offset), @ahead.exact(offset))
}

spec fn Axis.exact(self, offset: Vector) -> Int { @x * offset.x + @y * offset.y + @z * offset.z }
