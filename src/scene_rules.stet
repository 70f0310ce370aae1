// How far away a model really is, in exact arithmetic. Nothing here runs.

part of scene

// Models are ranked by their true distances, unless an angle puts them between whole units.
pub proof fn distances_rank_models_exactly(camera: Camera, a: Model, b: Model) {
  require is_by_quarters(a.rotation), is_by_quarters(b.rotation)
  claim (camera.squared_distance(a) < camera.squared_distance(b))
    == (true_farness(camera, a) < true_farness(camera, b))
}

// The ways from the camera to two opposite corners of a model's box add up to twice the way to its
// middle. This is the square of their sum's length.
spec fn true_farness(camera: Camera, model: Model) -> Int {
  Bounds { low, high } = model.mesh.shape.bounds
  (a, b) = (way_to(camera, model, low), way_to(camera, model, high))
  (x, y, z) = (a.0 + b.0, a.1 + b.1, a.2 + b.2)
  x * x + y * y + z * z
}

spec fn way_to(camera: Camera, model: Model, vertex: Vertex) -> (Int, Int, Int) {
  (x, y, z) = turned_by_quarters(vertex.vector(), model.rotation)
  (to, from) = (model.position, camera.position)
  (x + to.x - from.x, y + to.y - from.y, z + to.z - from.z)
}

// Whether it's the smallest box that holds these vertices.
spec fn Bounds.fits(self, vertices: [Vertex]) -> Bool {
  opaque
  are_ends(@low.x, @high.x, vertices.map(vertex => vertex.x))
    and are_ends(@low.y, @high.y, vertices.map(vertex => vertex.y))
    and are_ends(@low.z, @high.z, vertices.map(vertex => vertex.z))
}

spec fn are_ends(low: i16, high: i16, values: [i16]) -> Bool {
  if values.is_empty() { return low == 0 and high == 0 }
  values.has(low) and values.has(high) and every value in values { low <= value <= high }
}
