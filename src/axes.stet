// The camera's own axes, in the fine precision of angle.stet.

import ./angle { Fine, Rotation, cosine, fine_one, sine }
import ./vector { SubunitVector, Vector, max_offset, subunits }

// No part of an axis is really much above one, but this limit is easy to prove.
type Part = i32 where -2 * fine_one <= it <= 2 * fine_one

// Measuring along an axis gives this many parts for each subunit, before it's rounded.
pub const parts_per_subunit = fine_one / subunits

// A direction in the world.
data Axis { x: Part, y: Part, z: Part }

pub type Axes { right: Axis, up: Axis, ahead: Axis }

pub fn Axes.new(rotation: Rotation) -> Axes {
  claim never panics

  (sin_yaw, cos_yaw) = (sine(rotation.yaw).fine, cosine(rotation.yaw).fine)
  (sin_pitch, cos_pitch) = (sine(rotation.pitch).fine, cosine(rotation.pitch).fine)
  (sin_roll, cos_roll) = (sine(rotation.roll).fine, cosine(rotation.roll).fine)

  // This is the way up before the roll.
  (up_x, up_z) = (times(sin_yaw, -sin_pitch), times(cos_yaw, -sin_pitch))
  Axes {
    right: Axis {
      x: times(cos_roll, cos_yaw) - times(sin_roll, up_x),
      y: -times(sin_roll, cos_pitch),
      z: -times(cos_roll, sin_yaw) - times(sin_roll, up_z),
    },
    up: Axis {
      x: times(cos_roll, up_x) + times(sin_roll, cos_yaw),
      y: times(cos_roll, cos_pitch),
      z: times(cos_roll, up_z) - times(sin_roll, sin_yaw),
    },
    ahead: Axis { x: times(sin_yaw, cos_pitch), y: sin_pitch, z: times(cos_yaw, cos_pitch) },
  }
}

fn times(a: Fine, b: Fine) -> Fine { i32(Int(a) * b / fine_one) }

// Takes a way along the world's axes, and returns it along these.
pub inline fn Axes.measure(self, offset: Vector) -> SubunitVector {
  proved require offset.is_within(max_offset)
  claim never panics
  claim result.is_within(6 * max_offset * subunits)

  SubunitVector { x: @right.measure(offset), y: @up.measure(offset), z: @ahead.measure(offset) }
}

inline fn Axis.measure(self, offset: Vector) -> Int {
  proved require offset.is_within(max_offset)

  (@x * offset.x + @y * offset.y + @z * offset.z).floor_div(parts_per_subunit)
}

// The same way with no rounding, in `fine_one` parts to a unit.
pub spec fn Axes.exact(self, offset: Vector) -> (Int, Int, Int) {
  (@right.exact(offset), @up.exact(offset), @ahead.exact(offset))
}

spec fn Axis.exact(self, offset: Vector) -> Int { @x * offset.x + @y * offset.y + @z * offset.z }
