// How far away a model really is, in exact arithmetic. Nothing here runs.

part of scene

// Models are ranked by their true distances, unless an angle puts their corners between whole
// units.
pub proof fn farness_is_exact(camera: Camera, model: Model) {
  require model.is_sprite or is_by_quarters(model.rotation)
  claim camera.farness(model) == true_farness(camera, model)

  Bounds { low, high } = model.mesh.shape.bounds
  if not model.is_sprite { ways_add_up(camera, model, low, high) }
}

pub proof fn blends_keep_farness(camera: Camera, model: Model, other: Model) {
  require differ_only_in_blends(model, other)
  claim camera.farness(model) == camera.farness(other)

  prove model.mesh.shape.bounds == other.mesh.shape.bounds
}

// Turning the sum of two corners is the same as turning each.
proof fn ways_add_up(camera: Camera, model: Model, low: Vertex, high: Vertex) {
  require is_by_quarters(model.rotation)

  spec sum = Matrix.rotating(model.rotation).apply(low.vector().plus(high.vector()))
  spec origin = model.position.vector().minus(camera.position.vector())
  claim both_ways(camera, model, low, high)
    == (2 * origin.x + sum.x, 2 * origin.y + sum.y, 2 * origin.z + sum.z)

  quarter_turns_are_exact(model.rotation, low.vector().plus(high.vector()))
}

// The ways from the camera to two opposite corners of a model's box add up to twice the way to its
// middle. This is the square of their sum's length. For a sprite, it's twice the way to its
// position.
spec fn true_farness(camera: Camera, model: Model) -> Int {
  Bounds { low, high } = model.mesh.shape.bounds
  (to, from) = (model.position, camera.position)
  (x, y, z) = if model.is_sprite {
    (2 * (to.x - from.x), 2 * (to.y - from.y), 2 * (to.z - from.z))
  } else {
    both_ways(camera, model, low, high)
  }

  x * x + y * y + z * z
}

spec fn both_ways(camera: Camera, model: Model, low: Vertex, high: Vertex) -> (Int, Int, Int) {
  opaque
  (a, b) = (way_to(camera, model, low), way_to(camera, model, high))
  (a.0 + b.0, a.1 + b.1, a.2 + b.2)
}

spec fn way_to(camera: Camera, model: Model, vertex: Vertex) -> (Int, Int, Int) {
  (x, y, z) = turned_by_quarters(vertex.vector(), model.rotation)
  (to, from) = (model.position, camera.position)
  (x + to.x - from.x, y + to.y - from.y, z + to.z - from.z)
}

// Whether it's the smallest box that holds these vertices.
spec fn Bounds.fits(self, vertices: [Vertex]) -> Bool {
  opaque
  are_ends(@low.x, @high.x, vertices.map(vertex => vertex.x))
    and are_ends(@low.y, @high.y, vertices.map(vertex => vertex.y))
    and are_ends(@low.z, @high.z, vertices.map(vertex => vertex.z))
}

spec fn are_ends(low: i16, high: i16, values: [i16]) -> Bool {
  if values.is_empty() { return low == 0 and high == 0 }
  values.has(low) and values.has(high) and every value in values { low <= value <= high }
}
