// Ways from one place to another. In each, x is to the right, y is up and z is ahead.

// A way in whole units, along the axes of the world or of a mesh.
pub data Vector { x: Int, y: Int, z: Int }

// Along any axis, no corner of a model is farther than this from any camera.
pub const max_offset = (1 << 32) + (1 << 21)

pub spec fn Vector.is_within(self, limit: Int) -> Bool {
  -limit <= @x <= limit and -limit <= @y <= limit and -limit <= @z <= limit
}

pub fn Vector.plus(self, other: Vector) -> Vector {
  proved require @is_within(max_offset) and other.is_within(max_offset)

  Vector { x: @x + other.x, y: @y + other.y, z: @z + other.z }
}

pub fn Vector.minus(self, other: Vector) -> Vector {
  proved require @is_within(max_offset) and other.is_within(max_offset)

  Vector { x: @x - other.x, y: @y - other.y, z: @z - other.z }
}

// Lays it out along the camera's axes, as a sprite's mesh is.
pub inline fn Vector.in_subunits(self) -> SubunitVector {
  proved require @is_within(max_offset)

  SubunitVector { x: @x * subunits, y: @y * subunits, z: @z * subunits }
}

// A way along the camera's own axes, which keeps the fraction that turning gives it.
pub data SubunitVector { x: Int, y: Int, z: Int }

// A unit has this many parts. With the default lens, one is a 16th of a pixel at a depth of 1.
pub const subunits = 1 << 12

// No corner is more subunits away than this. It's loose, but is easy to prove.
pub const max_seen = (7 << 32) * subunits

pub spec fn SubunitVector.is_within(self, limit: Int) -> Bool {
  -limit <= @x <= limit and -limit <= @y <= limit and -limit <= @z <= limit
}

pub fn SubunitVector.plus(self, other: SubunitVector) -> SubunitVector {
  proved require @is_within(max_seen) and other.is_within(max_seen)

  SubunitVector { x: @x + other.x, y: @y + other.y, z: @z + other.z }
}
