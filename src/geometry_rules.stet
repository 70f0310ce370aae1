// What the geometry unit makes of a model, with no lists that are reused and no shortcuts.
// Nothing here runs, and the claims on `GeometryUnit` use its words.

part of geometry

// A model's packets depend on nothing but the model and the view.
pub spec fn packets_for(view: View, model: Model) -> [Packet] {
  opaque

  claim every packet in result { packet.bucket < view.bucket_count }

  model.mesh.faces().flat_map(face => face_packets(view, model, face))
}

// A model's packets need no texture that its faces don't.
pub proof fn packets_are_loaded(view: View, model: Model, texture_count: Int) {
  require model.mesh.is_loaded(texture_count)
  claim every packet in packets_for(view, model) { packet.paint.is_loaded(texture_count) }
}

pub proof fn blends_keep_packet_count(view: View, model: Model, other: Model) {
  require differ_only_in_blends(model, other)
  claim packets_for(view, model).size == packets_for(view, other).size

  (faces, others) = (model.mesh.faces(), other.mesh.faces())
  prove every at, face in faces {
    face_packets(view, model, face).size == face_packets(view, other, others[at]).size
  }

  prove every count in 0..=faces.size {
    faces[..count].flat_map(face => face_packets(view, model, face)).size
      == others[..count].flat_map(face => face_packets(view, other, face)).size
  }
}

// A face that's at least as deep as another is never in a nearer bucket, whichever of them is cut.
pub proof fn deeper_faces_get_farther_buckets(
  view: View,
  model: Model,
  face: Face,
  deeper_model: Model,
  deeper_face: Face,
) {
  require face.has_corners_in(model.mesh.vertices().size)
  require deeper_face.has_corners_in(deeper_model.mesh.vertices().size)

  spec depth = face_depth(view, model, face)
  spec deeper_depth = face_depth(view, deeper_model, deeper_face)

  require depth <= deeper_depth

  claim every packet in face_packets(view, model, face) {
    every deeper in face_packets(view, deeper_model, deeper_face) { packet.bucket <= deeper.bucket }
  }
}

// Corners at one place in the world are cut and projected alike, whatever their models' biases.
// So are those of sprites that share a position.
pub proof fn corners_at_one_place_meet(
  view: View,
  model: Model,
  vertex: Vertex,
  other_model: Model,
  other_vertex: Vertex,
) {
  require place_of(model, vertex) == place_of(other_model, other_vertex)
  require model.is_sprite == other_model.is_sprite
  require if model.is_sprite { model.position == other_model.position }

  spec seen = corner_of(view, model, vertex)
  spec other = corner_of(view, other_model, other_vertex)
  claim seen == Transformed { ..other, depth: seen.depth }
}

// The total of its corners' depths, which is three times their mean.
spec fn face_depth(view: View, model: Model, face: Face) -> Int {
  require face.has_corners_in(model.mesh.vertices().size)

  [a, b, c] = face.corners
  vertices = model.mesh.vertices()
  corner_depth(view, model, vertices[a])
    + corner_depth(view, model, vertices[b])
    + corner_depth(view, model, vertices[c])
}

spec fn corner_depth(view: View, model: Model, vertex: Vertex) -> Int {
  view.sorting_depth(way_to_corner(view, model, vertex), model.depth_bias)
}

spec fn face_packets(view: View, model: Model, face: Face) -> [Packet] {
  opaque

  claim every packet in result {
    packet.bucket < view.bucket_count
      and view.is_bucket_for(packet.bucket, face_depth(view, model, face))
  }

  claim every packet in result { packet.paint.is_part_of(face.paint) }
  claim every packet in result {
    packet.blend == if face.blend == :solid { model.blend } else { face.blend }
  }

  vertices = model.mesh.vertices()
  if not face.has_corners_in(vertices.size) { return [] }
  [a, b, c] = face.corners
  triangle_packets(
    view,
    face,
    model.blend_of(face),
    corner_of(view, model, vertices[a]),
    corner_of(view, model, vertices[b]),
    corner_of(view, model, vertices[c]),
  )
}

spec fn triangle_packets(
  view: View,
  face: Face,
  blend: Blend,
  a: Transformed,
  b: Transformed,
  c: Transformed,
) -> [Packet] {
  require view.has_depth(a.depth), view.has_depth(b.depth), view.has_depth(c.depth)

  if (a.outcode & b.outcode & c.outcode) != 0 { return [] }
  bucket = view.bucket_for(a.depth + b.depth + c.depth)
  if ((a.outcode | b.outcode | c.outcode) & needs_cutting) != 0 {
    return view.cut_face(face, blend, [a.point, b.point, c.point], bucket)
  }

  corners = [a.on_screen, b.on_screen, c.on_screen]
  if view.can_see(corners, face) {
    [Packet { bucket, corners, paint: PacketPaint(face.paint), blend }]
  } else {
    []
  }
}

spec fn corner_of(view: View, model: Model, vertex: Vertex) -> Transformed {
  view.transform(way_to_corner(view, model, vertex), model.depth_bias)
}

// The way from the camera to one of a model's vertices.
spec fn way_to_corner(view: View, model: Model, vertex: Vertex) -> SubunitVector {
  if model.is_sprite {
    way_to_place(view, model.position.vector()).plus(turned_vertex(model, vertex).in_subunits())
  } else {
    way_to_place(view, place_of(model, vertex))
  }
}

spec fn way_to_place(view: View, place: Vector) -> SubunitVector {
  require place.is_within((1 << 31) + (1 << 20))

  view.turn(place.minus(view.camera.position.vector()))
}

// Where a model puts one of its vertices in the world, or would if it weren't a sprite.
spec fn place_of(model: Model, vertex: Vertex) -> Vector {
  turned_vertex(model, vertex).plus(model.position.vector())
}

spec fn turned_vertex(model: Model, vertex: Vertex) -> Vector {
  Matrix.rotating(model.rotation).apply(vertex.vector())
}
