// Works out one frame from SPEC.md and NOTES.md, with no buffers or links, for tests to compare
// with.
//
// It borrows two things from the package: its turning, and the pieces of a face that's cut, for
// which it gives a new geometry unit just that face.

import polycon {
  Camera, Color, Face, Frame, Mapping, Mesh, Model, OutOfSpace, Paint, Picture, Settings, Vertex,
}
import ../../src/axes { Axes }
import ../../src/matrix { Matrix }
import ../../src/geometry { GeometryUnit }
import ../../src/packet { Coordinates, Packet, PacketMapping, PacketPaint, Point }
import ../../src/vector { SubunitVector, Vector, subunits }
import ./plain_painter

pub data Scene {
  settings: Settings,
  camera: Camera,
  models: List<Model>,
  background: Color,

  // This is which of the plain painter's textures each index holds as the frame is submitted.
  patterns: [u16; 3] = [0, 1, 2],
}

// The frame's number and stalls depend on the frames around it, and are left at 0.
pub fn plain_frame(scene: Scene) -> Frame fails OutOfSpace {
  Scene { settings, models, background, .. } = scene
  Settings { width, height, buckets, costs, .. } = settings
  made = models.map(model => model.mesh.faces().flat_map(face => scene.packets_of(model, face)))

  var kept = List.filled_by(models.size, index => index), dropped = List<Size>()
  loop {
    needed = kept.sum(index => made[index].size)
    if needed <= settings.packets_per_buffer { break }
    optional = kept.filter(index => models[index].is_optional)
    farthest = optional.max_by(index => (scene.farness(models[index]), index))
      else fail OutOfSpace { needed, capacity: settings.packets_per_buffer }
    kept.retain(index => index != farthest)
    dropped.push(farthest)
  }

  listed = kept.flat_map(index => made[index]).map(packet => scene.with_pattern(packet))
  packets = listed.sorted_by(packet => -Int(packet.bucket))
  Frame {
    number: 0,
    picture: Picture {
      width,
      height,
      pixels: plain_painter.paint(packets, width, height, background),
    },
    packets: packets.size,
    dropped,
    geometry_cycles: buckets * costs.bucket_clear
      + kept.sum(index => scene.transform_cycles(models[index]))
      + dropped.last_items(1).sum(index => scene.transform_cycles(models[index]))
      + packets.size * costs.packet_write,
    painter_cycles: height * costs.row_clear
      + buckets * costs.bucket_walk
      + packets.sum(packet => scene.paint_cycles(packet)),
    painter_stall: 0,
    geometry_stall: 0,
  }
}

fn Scene.with_pattern(self, packet: Packet) -> Packet {
  :textured(mapping) = packet.paint else return packet
  texture = @patterns[mapping.texture]
  Packet { ..packet, paint: :textured(PacketMapping { ..mapping, texture }) }
}

// Returns the way from the camera to a point of a model's mesh, along the world's axes.
fn Scene.offset(self, model: Model, x: Int, y: Int, z: Int) -> Vector {
  turned = Matrix.rotating(model.rotation).apply(Vector { x, y, z })
  Vector {
    x: turned.x + model.position.x - @camera.position.x,
    y: turned.y + model.position.y - @camera.position.y,
    z: turned.z + model.position.z - @camera.position.z,
  }
}

fn Scene.seen_vertices(self, model: Model) -> List<SubunitVector> {
  axes = Axes(@camera.rotation)
  model.mesh.vertices().map(vertex => {
    offset = @offset(model, vertex.x, vertex.y, vertex.z)
    if not model.is_sprite { return axes.measure(offset) }
    to_position = @offset(model, 0, 0, 0)
    axes.measure(to_position).plus(offset.minus(to_position).in_subunits())
  })
}

fn doubled_middle(values: [i16]) -> Int {
  sorted = values.sorted()
  Int(sorted[0]) + sorted[sorted.size - 1]
}

// This is the square of twice the distance.
fn Scene.farness(self, model: Model) -> Int {
  vertices: List<Vertex> = if model.is_sprite { [Vertex(0, 0, 0)] } else { model.mesh.vertices() }
  to_doubled = @offset(
    model,
    doubled_middle(vertices.map(vertex => vertex.x)),
    doubled_middle(vertices.map(vertex => vertex.y)),
    doubled_middle(vertices.map(vertex => vertex.z)),
  )

  Vector { x, y, z } = to_doubled.plus(@offset(model, 0, 0, 0))
  x * x + y * y + z * z
}

type Limit = near | far | left | right | bottom | top

// Each side's limit is 128 pixels past the screen.
fn Scene.is_past(self, seen: SubunitVector, limit: Limit) -> Bool {
  (x, y) = (seen.x * @camera.focal_length, seen.y * @camera.focal_length)
  (max_x, max_y) = ((@settings.width / 2 + 128) * seen.z, (@settings.height / 2 + 128) * seen.z)
  match limit {
    :near => seen.z < Int(@camera.near) * subunits
    :far => seen.z >= Int(@camera.far) * subunits
    :left => x < -max_x
    :right => x > max_x
    :bottom => y < -max_y
    :top => y > max_y
  }
}

fn Scene.is_out_of_view(self, points: [SubunitVector]) -> Bool {
  Limit.all.any(limit => points.all(point => @is_past(point, limit)))
}

fn Scene.packets_of(self, model: Model, face: Face) -> List<Packet> {
  vertices = @seen_vertices(model)
  seen = face.corners.map(corner => vertices[corner])
  if @is_out_of_view(seen) { return [] }

  depths = seen.map(point => {
    min(max(point.z.floor_div(subunits) + model.depth_bias, @camera.near), @camera.far - 1)
  })

  bucket = u16(depths.sum() * @settings.buckets / @camera.far / 3)
  blend = [face.blend, model.blend].first_where(each => each != :solid) else :solid
  if Limit.all.any(limit => limit != :far and seen.any(point => @is_past(point, limit))) {
    var unit = GeometryUnit(@camera, @settings.width, @settings.height, 1)
    mesh = Mesh(model.mesh.vertices(), [face]) catch _ { panic("the face is this mesh's") }
    unit.process(Model { ..model, mesh })
    return unit.packets.map(piece => Packet { ..piece, bucket, blend })
  }

  corners = [@snapped(seen[0]), @snapped(seen[1]), @snapped(seen[2])]
  if @shows(corners, face) {
    [Packet { bucket, corners, paint: whole_paint(face.paint), blend }]
  } else {
    []
  }
}

fn whole_paint(paint: Paint) -> PacketPaint {
  match paint {
    :flat(color) => :flat(color)
    :smooth(colors) => :smooth(colors)
    :textured(Mapping { texture, corners, tint }) => :textured(PacketMapping {
      texture,
      u: whole_coordinates(corners.map(texel => texel.u)),
      v: whole_coordinates(corners.map(texel => texel.v)),
      tint,
    })
  }
}

// The highest coordinate is the far side of the last texel that was mapped, and not the start of
// the next.
fn whole_coordinates(texels: [u8]) -> Coordinates {
  (fine, sorted) = (texels.map(at => u16(at) * 256), texels.sorted())
  last = if sorted[0] < sorted[2] { sorted[2] - 1 } else { sorted[2] }
  Coordinates { corners: [fine[0], fine[1], fine[2]], last }
}

fn Scene.snapped(self, seen: SubunitVector) -> Point {
  offsets =
    [seen.x, seen.y].map(part => (2 * part * @camera.focal_length + seen.z).floor_div(2 * seen.z))
  Point { x: i16(@settings.width / 2 + offsets[0]), y: i16(@settings.height / 2 - offsets[1]) }
}

fn Scene.shows(self, corners: [Point; 3], face: Face) -> Bool {
  area = [0, 1, 2].sum(i => corners[i].x * (Int(corners[(i + 1) % 3].y) - corners[(i + 2) % 3].y))
  (area > 0 or (area < 0 and face.is_two_sided))
    and corners.any(corner => corner.x > 0)
    and corners.any(corner => corner.y > 0)
    and corners.any(corner => corner.x < @settings.width)
    and corners.any(corner => corner.y < @settings.height)
}

fn Scene.transform_cycles(self, model: Model) -> Int {
  costs = @settings.costs
  faces = if @is_out_of_view(@seen_vertices(model)) { 0 } else { model.mesh.faces().size }
  costs.model + model.mesh.vertices().size * costs.vertex + faces * costs.face
}

fn Scene.paint_cycles(self, packet: Packet) -> Int {
  Settings { width, height, costs, .. } = @settings
  places = List.filled_by(width * height, at => (at % width, at / width))
  pixels = places.count(((x, y)) => plain_painter.covers(packet.corners, x, y))
  painted = places.count(((x, y)) => plain_painter.paints(packet, x, y))
  pixel_cost = match packet.paint {
    :flat(_) => costs.flat_pixel
    :smooth(_) => costs.smooth_pixel
    :textured(_) => costs.textured_pixel
  }

  blended = if packet.blend is :solid { 0 } else { painted }
  costs.packet_setup + pixels * pixel_cost + blended * costs.blended_pixel
}
