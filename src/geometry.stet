// The geometry unit, which turns a model into packets.

import ./fixed { Matrix, Vector, identity }
import ./frustum { ClipPoint, Corner, Frustum, needs_cutting }
import ./packet { Mapping, Packet, Paint, Point, Texel, doubled_area }
import ./picture { Color, Side }
import ./scene { Camera, Face, Model }
import ./texture_axis { last_texel }

// A packet holds its bucket in 16 bits.
pub type BucketCount = Int where 1 <= it <= 1 << 16

// What the unit has done in a frame, which decides how long it took.
pub data Work { models: Int = 0, vertices: Int = 0, faces: Int = 0 }

// It's set up for one frame's camera. Its lists hold one model at a time.
pub type GeometryUnit {
  camera: Camera,
  to_view: Matrix,
  frustum: Frustum,
  width: Side,
  height: Side,
  bucket_count: BucketCount,
  vertices: List<Transformed> = [],
  pub readonly packets: List<Packet> = [],
  pub readonly work: Work = Work {},
}

// `on_screen` is only set for a vertex that needs no cutting.
type Transformed { point: ClipPoint, on_screen: Point, outcode: u8, depth: Int }

pub fn GeometryUnit.new(
  camera: Camera,
  width: Side,
  height: Side,
  bucket_count: BucketCount,
) -> GeometryUnit {
  to_view = Matrix.rotating(camera.rotation).transposed()
  GeometryUnit {
    camera,
    to_view,
    frustum: Frustum(camera, width, height),
    width,
    height,
    bucket_count,
  }
}

// Replaces `packets` with those of this model, in the order of its faces.
pub fn GeometryUnit.process(edit self, model: Model) {
  @packets.clear()
  shared_outcode = @transform(model)
  if shared_outcode == 0 {
    for face in model.mesh.faces() { @add_face(face) }
    @work.faces += model.mesh.faces().size
  }

  @work.models += 1
  @work.vertices += @vertices.size
}

// Fills `vertices`, and returns the planes that all of them are outside.
fn GeometryUnit.transform(edit self, model: Model) -> u8 {
  claim @vertices.size == model.mesh.vertices().size

  // The model only decides a corner's place in the world, and the camera does all the rest. So two
  // models that have a corner at one place can't disagree about it.
  claim every at, vertex in model.mesh.vertices() {
    place = Matrix.rotating(model.rotation).apply(vertex.vector()).plus(model.position.vector())
    @vertices[at].point
      == @frustum.clip_point(@to_view.apply(place.minus(@camera.position.vector())))
  }

  rotation = Matrix.rotating(model.rotation)
  is_turned = rotation != identity
  origin = model.position.vector().minus(@camera.position.vector())

  var shared_outcode = u8.max_value()
  @vertices.clear()
  for at, vertex in model.mesh.vertices() {
    invariant @vertices.size == at
    invariant every done in 0..at {
      place = rotation.apply(model.mesh.vertices()[done].vector()).plus(model.position.vector())
      @vertices[done].point
        == @frustum.clip_point(@to_view.apply(place.minus(@camera.position.vector())))
    }

    // Joining the two matrices, or turning the origin by itself, would round differently for each
    // model, and open cracks between them.
    turned = if is_turned { rotation.apply(vertex.vector()) } else { vertex.vector() }
    seen = @to_view.apply(turned.plus(origin))
    point = @frustum.clip_point(seen)
    outcode = @frustum.outcode(point)
    on_screen = if (outcode & needs_cutting) == 0 {
      @frustum.project(point)
    } else {
      Point { x: 0, y: 0 }
    }

    // A corner that's too near or too far is sorted as if it were at that limit.
    depth = (seen.z + model.depth_bias).clamp(@camera.near, @camera.far - 1)
    @vertices.push(Transformed { point, on_screen, outcode, depth })
    shared_outcode &= outcode
  }

  shared_outcode
}

inline fn GeometryUnit.add_face(edit self, face: Face) {
  a = @vertices[face.corners[0]]
  b = @vertices[face.corners[1]]
  c = @vertices[face.corners[2]]
  if (a.outcode & b.outcode & c.outcode) != 0 { return }

  total_depth = a.depth + b.depth + c.depth
  if ((a.outcode | b.outcode | c.outcode) & needs_cutting) != 0 {
    @add_cut_face(face, [a.point, b.point, c.point], @bucket_for(total_depth))
    return
  }

  corners = [a.on_screen, b.on_screen, c.on_screen]
  if @can_see(corners, face) {
    @packets.push(Packet { bucket: @bucket_for(total_depth), corners, paint: face.paint })
  }
}

// The pieces share one bucket, so that nothing is drawn between them.
fn GeometryUnit.add_cut_face(edit self, face: Face, points: [ClipPoint; 3], bucket: u16) {
  var polygon = @frustum.cut(points[0], points[1], points[2])

  // Snapping can dent the outline, and then a fan from the wrong corner folds over, onto itself or
  // the next face. A fold only adds area, so the smallest fan is the one to use.
  outline = polygon.map(corner => @frustum.project(corner.point))
  hub = outline.find_min_by(point => fan_area(point, outline)) else return
  polygon.rotate_left(hub)

  for last in 2..polygon.size {
    piece = [polygon[0], polygon[last - 1], polygon[last]]
    corners = map_corners(piece, corner => @frustum.project(corner.point))
    if @can_see(corners, face) {
      @packets.push(Packet { bucket, corners, paint: paint_for_piece(face.paint, piece) })
    }
  }
}

// Returns twice the area of the triangles that join a hub to each edge of an outline.
fn fan_area(hub: Point, outline: [Point]) -> Int {
  var total = 0
  for at, point in outline {
    total += doubled_area([hub, point, outline[(at + 1) % outline.size]]).abs()
  }

  total
}

fn paint_for_piece(whole: Paint, piece: [Corner; 3]) -> Paint {
  proved require every corner in piece { corner.can_blend() }

  match whole {
    :flat(_) => whole
    :smooth([a, b, c]) => :smooth(map_corners(piece, corner => Color {
      red: corner.blend([a.red, b.red, c.red]),
      green: corner.blend([a.green, b.green, c.green]),
      blue: corner.blend([a.blue, b.blue, c.blue]),
    }))
    :textured(mapping) => {
      [a, b, c] = mapping.corners
      u = coordinates_for_piece([a.u, b.u, c.u], piece)
      v = coordinates_for_piece([a.v, b.v, c.v], piece)
      corners = [Texel(u[0], v[0]), Texel(u[1], v[1]), Texel(u[2], v[2])]
      :textured(Mapping { ..mapping, corners })
    }
  }
}

// A thin piece can round wholly onto its face's highest coordinate. That would name the texel that
// starts there, which isn't the face's.
fn coordinates_for_piece(whole: [u8; 3], piece: [Corner; 3]) -> [u8; 3] {
  proved require every corner in piece { corner.can_blend() }

  rounded = map_corners(piece, corner => corner.blend(whole))
  last = last_texel(whole)
  if last_texel(rounded) > last { [last; 3] } else { rounded }
}

fn map_corners<T: Plain>(piece: [Corner; 3], convert: fn(Corner) -> T) -> [T; 3] {
  [convert(piece[0]), convert(piece[1]), convert(piece[2])]
}

// A face's bucket comes from the mean depth of its three corners.
fn GeometryUnit.bucket_for(self, total_depth: Int) -> u16 {
  u16(total_depth * @bucket_count / (3 * Int(@camera.far)))
}

// A triangle gets no packet if it has no area, faces away or lies beyond one side of the screen.
inline fn GeometryUnit.can_see(self, corners: [Point; 3], face: Face) -> Bool {
  [a, b, c] = corners
  area = doubled_area(corners)
  (area > 0 or (area < 0 and face.is_two_sided))
    and max(a.x, max(b.x, c.x)) > 0
    and min(a.x, min(b.x, c.x)) < @width
    and max(a.y, max(b.y, c.y)) > 0
    and min(a.y, min(b.y, c.y)) < @height
}
