// The geometry unit, which turns a model into packets.

import ./angle { Rotation }
import ./blend { Blend }
import ./counts { count_up }
import ./coverage { covers, halves_fill_rectangle, is_in_rectangle, is_upright }
import ./matrix { Matrix, identity, quarter_turns_are_exact }
import ./frustum { needs_cutting }
import ./packet { Packet, PacketPaint }
import ./picture { Side }
import ./scene { Camera, Face, Model, Vertex, differ_only_in_blends }
import ./vector { SubunitVector, Vector }
import ./view { BucketCount, Transformed, View }

part geometry_rules, sprite_rules

// What the unit has done in a frame, which decides how long it took.
pub data Work { models: Int = 0, vertices: Int = 0, faces: Int = 0 }

// It's set up for one frame's camera. Its lists hold one model at a time.
pub type GeometryUnit {
  pub readonly view: View,
  pub readonly vertices: List<Transformed> = [],
  pub readonly packets: List<Packet> = [],
  pub readonly work: Work = Work {},
}

pub fn GeometryUnit.new(
  camera: Camera,
  width: Side,
  height: Side,
  bucket_count: BucketCount,
) -> GeometryUnit {
  GeometryUnit { view: View(camera, width, height, bucket_count) }
}

// Replaces `packets` with those of this model, in the order of its faces.
pub fn GeometryUnit.process(edit self, model: Model) {
  claim @packets == packets_for(@view, model) and @view == old @view

  @packets.clear()
  shared_outcode = @transform(model)
  prove if shared_outcode != 0 {
    every face in model.mesh.faces() { face_packets(@view, model, face).is_empty() }
  } by {
    prove every face in model.mesh.faces() {
      [a, b, c] = face.corners
      @vertices[a].outcode & @vertices[b].outcode & @vertices[c].outcode != 0
    }
  }

  if shared_outcode == 0 {
    for at, face in model.mesh.faces() {
      invariant @packets
        == model.mesh.faces()[..at].flat_map(each => face_packets(@view, model, each))

      @add_face(face, model.blend_of(face))
    }

    count_up(edit @work.faces, model.mesh.faces().size)
  }

  count_up(edit @work.models, 1)
  count_up(edit @work.vertices, @vertices.size)
}

// Fills `vertices`, and returns the planes that all of them are outside.
fn GeometryUnit.transform(edit self, model: Model) -> u8 {
  claim @vertices.size == model.mesh.vertices().size

  // Unless it's a sprite, the model only decides a corner's place in the world, and the camera does
  // all the rest. So two models that have a corner at one place can't disagree about it.
  claim every at, vertex in model.mesh.vertices() {
    @vertices[at] == corner_of(@view, model, vertex)
  }

  claim every vertex in @vertices { result & vertex.outcode == result }

  rotation = Matrix.rotating(model.rotation)
  is_turned = rotation != identity
  origin = model.position.vector().minus(@view.camera.position.vector())
  anchor = @view.turn(origin)

  var shared_outcode = u8.max_value()
  @vertices.clear()
  for at, vertex in model.mesh.vertices() {
    invariant @vertices.size == at

    // Skipping the matrix and subtracting the camera early change nothing that's seen.
    invariant every done in 0..at {
      @vertices[done] == corner_of(@view, model, model.mesh.vertices()[done])
    }

    // The camera turns each corner's whole way from it. Turning the origin and the vertex apart
    // would round differently for each model, and open cracks between them.
    turned = if is_turned { rotation.apply(vertex.vector()) } else { vertex.vector() }
    seen = if model.is_sprite {
      anchor.plus(turned.in_subunits())
    } else {
      @view.turn(turned.plus(origin))
    }

    transformed = @view.transform(seen, model.depth_bias)
    @vertices.push(transformed)
    shared_outcode &= transformed.outcode
  }

  shared_outcode
}

inline fn GeometryUnit.add_face(edit self, face: Face, blend: Blend) {
  proved require face.has_corners_in(@vertices.size)
  proved require every corner in face.corners { @view.has_depth(@vertices[corner].depth) }
  claim @packets
    == old @packets + triangle_packets(
      @view,
      face,
      blend,
      @vertices[face.corners[0]],
      @vertices[face.corners[1]],
      @vertices[face.corners[2]],
    )

  a = @vertices[face.corners[0]]
  b = @vertices[face.corners[1]]
  c = @vertices[face.corners[2]]
  if (a.outcode & b.outcode & c.outcode) != 0 { return }

  total_depth = a.depth + b.depth + c.depth
  if ((a.outcode | b.outcode | c.outcode) & needs_cutting) != 0 {
    @packets.append(
      @view.cut_face(face, blend, [a.point, b.point, c.point], @view.bucket_for(total_depth))
    )
    return
  }

  corners = [a.on_screen, b.on_screen, c.on_screen]
  if @view.can_see(corners, face) {
    @packets.push(Packet {
      bucket: @view.bucket_for(total_depth),
      corners,
      paint: PacketPaint(face.paint),
      blend,
    })
  }
}
