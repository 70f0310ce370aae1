import ./scene { Vertex }
import ./vector { Vector }

const frustum = Frustum(Camera { focal_length: 100, near: 100, far: 1000 }, 320, 240)

fn seen(x: Int, y: Int, z: Int) -> ClipPoint {
  frustum.clip_point(Vector { x, y, z }.in_subunits())
}

test "a point moves toward the center with distance, and snaps to a whole pixel" {
  expect frustum.project(seen(50, 20, 100)) == Point { x: 210, y: 100 }
  expect frustum.project(seen(50, 20, 300)) == Point { x: 177, y: 113 }
  expect frustum.project(seen(-50, -19, 300)) == Point { x: 143, y: 126 }
}

test "the view runs from near up to just before far" {
  expect [99, 100, 999, 1000].map(z => frustum.outcode(seen(0, 0, z))) == [1, 0, 0, too_far]
}

test "a triangle with one corner too near becomes a quadrilateral" {
  polygon = frustum.cut(seen(0, -50, 0), seen(-80, -50, 200), seen(80, -50, 200))
  expect polygon.map(corner => corner.point)
    == [seen(-40, -50, 100), seen(-80, -50, 200), seen(80, -50, 200), seen(40, -50, 100)]
  expect polygon[0].weights == [full_weight / 2, full_weight / 2, 0]
}

test "nothing is left of a triangle behind the camera" {
  expect frustum.cut(seen(0, 0, -5), seen(9, 0, -5), seen(0, 9, 99)).is_empty()
}

test "what's left of any triangle lands near the screen" (
  camera: Camera,
  width: Side,
  height: Side,
  vertices: [Vertex; 3],
) {
  view = Frustum(Camera { ..camera, near: each(1, camera.near) }, width, height)
  points = vertices.map(vertex => view.clip_point(vertex.vector().in_subunits()))
  for corner in view.cut(points[0], points[1], points[2]) {
    point = view.project(corner.point)
    expect -2 * guard_band < point.x < width + 2 * guard_band
    expect -2 * guard_band < point.y < height + 2 * guard_band
    expect full_weight - 3 * plane_count <= corner.weights.sum() <= full_weight
  }
}

// Its colors and texels are interpolated by those weights, so this keeps them in place on any face.
test "a cut corner's weights lead to where it is on its face" (vertices: [Vertex; 3]) {
  points = vertices.map(vertex => frustum.clip_point(vertex.vector().in_subunits()))
  for corner in frustum.cut(points[0], points[1], points[2]) {
    for axis, found in parts(corner.point) {
      offsets = points.map(point => parts(point)[axis] - found)
      error = [0, 1, 2].sum(at => i128(corner.weights[at]) * offsets[at]) / corner.weights.sum()

      // On the longest mapping, this part of the face is a 256th of a subtexel.
      expect error.abs() <= plane_count + ((offsets.sorted()[2] - offsets.sorted()[0]) >> 24)
    }
  }
}

fn parts(point: ClipPoint) -> [Int; 3] { [point.x, point.y, point.z] }
