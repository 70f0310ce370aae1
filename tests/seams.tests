// Faces and models that meet edge to edge leave no gap, and paint no pixel twice.

import polycon {
  Blend, Camera, Face, Frame, Mesh, Model, Paint, Position, Rotation, Settings, Vertex,
}
import random
import ../src/packet { Packet }
import ../src/spans { Scanner }
import ./helpers/chance { random_position }
import ./helpers/colors { black, gray, green, levels, red }
import ./helpers/float_turning { vertex_at }
import ./helpers/frames { pixels_of, render }
import ./helpers/meshes { quad, tile, triangle, with_blend }
import ./helpers/packets { packets_of }

const above = Camera {
  position: Position(41, 170, 19),
  rotation: Rotation { yaw: 268, pitch: -450 },
}

// The outermost tiles have their middles at `reach`.
fn tiled_floor(reach: Int = 1900) -> List<Model> {
  mesh = quad(tile())
  var models = List<Model>()
  for z in -reach..=reach by 200 {
    for x in -reach..=reach by 200 {
      models.push(Model { mesh, position: Position(i32(x), 0, i32(z)) })
    }
  }

  models
}

fn as_one_mesh(tiles: [Model]) -> Mesh {
  var vertices = List<Vertex>(), faces = List<Face>()
  for model in tiles {
    first = u16(vertices.size)
    for face in model.mesh.faces() {
      [a, b, c] = face.corners
      faces.push(Face { ..face, corners: [first + a, first + b, first + c] })
    }

    for vertex in model.mesh.vertices() {
      vertices.push(Vertex(i16(vertex.x + model.position.x), 0, i16(vertex.z + model.position.z)))
    }
  }

  Mesh(vertices, faces)
}

// The painter's cycles count a flat pixel each time that it's painted.
fn repainted_pixels(frame: Frame) -> Int {
  Settings { costs, buckets, height, .. } = Settings {}
  overhead =
    height * costs.row_clear + buckets * costs.bucket_walk + frame.packets * costs.packet_setup
  (frame.painter_cycles - overhead) / costs.flat_pixel - pixels_of(frame, green)
}

test "a floor of tiles paints each pixel once, as one mesh does" {
  frame = render(above, tiled_floor())
  expect pixels_of(frame, green) == 76_800
  expect repainted_pixels(frame) == 0

  whole = render(above, [Model { mesh: as_one_mesh(tiled_floor()) }])
  expect frame.packets == whole.packets and frame.painter_cycles == whole.painter_cycles
}

test "a see-through floor blends each pixel once, even on the tiles that are cut" {
  (mesh, blend) = each((with_blend(quad(tile()), :half), Blend.solid), (quad(tile()), Blend.half))
  frame = render(above, tiled_floor().map(model => Model { ..model, mesh, blend }))
  expect pixels_of(frame, levels(0, 15, 0)) == 76_800
  expect frame.packets == 35 and frame.painter_cycles == 160_264
}

test "no crack opens in a floor of tiles as the camera turns" {
  camera = Camera { ..above, rotation: Rotation { ..above.rotation, yaw: 64 * each(0..64) } }
  frame = render(camera, tiled_floor())
  expect pixels_of(frame, black) == 0 and repainted_pixels(frame) == 0
}

test "tiles that are turned by quarter turns leave no crack" {
  var tiles = tiled_floor()
  for at in 0..tiles.size { tiles[at].rotation.yaw = at % 4 * 1024 }
  frame = render(above, tiles)
  expect pixels_of(frame, black) == 0 and repainted_pixels(frame) == 0
}

fn far_off(position: Position) -> Position {
  Position(position.x + 1_000_000, position.y, position.z + 1_000_000)
}

test "a floor of tiles looks the same far from the origin" {
  tiles = tiled_floor().map(model => Model { ..model, position: far_off(model.position) })
  expect render(Camera { ..above, position: far_off(above.position) }, tiles)
    == render(above, tiled_floor())
}

test "a tile that's cut close to its corner doesn't paint over its neighbor" {
  camera = each(
    Camera { position: Position(67, 219, 129), rotation: Rotation { yaw: 4028, pitch: -507 } },
    Camera {
      position: Position(111, 128, 194),
      rotation: Rotation { yaw: 2871, pitch: -242, roll: 795 },
      near: 200,
    },
  )

  expect repainted_pixels(render(camera, tiled_floor(500))) == 0
}

// An octahedron whose faces are seen from the inside.
fn closed_room(radius: i16) -> Mesh {
  vertices: List<Vertex> = [
    Vertex(0, 0, radius),
    Vertex(radius, 0, 0),
    Vertex(0, 0, -radius),
    Vertex(-radius, 0, 0),
    Vertex(0, radius, 0),
    Vertex(0, -radius, 0),
  ]

  var faces = List<Face>()
  for side in 0..4 {
    (left, right) = (u16(side), u16((side + 1) % 4))
    faces.push(Face { corners: [left, 4, right], paint: :flat(red) })
    faces.push(Face { corners: [right, 5, left], paint: :flat(red) })
  }

  Mesh(vertices, faces)
}

test "no background shows through a closed room, whether it's one model or eight" (
  look: Rotation,
  spin: Rotation,
  x: i8,
  y: i8,
  z: i8,
) {
  room = Model { mesh: closed_room(each(500, 32_000)), rotation: spin }
  camera = Camera {
    position: Position(x, y, z),
    rotation: look,
    focal_length: each(12, 200),
    near: 1,
    far: 40_000,
  }

  frame = render(camera, [room], settings: Settings { width: 41, height: 30 })
  expect frame.picture.pixels.all(pixel => pixel == red.pixel())

  walls = room.mesh.faces().map(face => {
    vertices = face.corners.map(corner => room.mesh.vertices()[corner])
    Model { ..room, mesh: Mesh(vertices, [Face { ..face, corners: [0, 1, 2] }]) }
  })

  apart = render(camera, walls, settings: Settings { width: 41, height: 30 })
  expect apart.picture == frame.picture and apart.painter_cycles == frame.painter_cycles
}

test "a face at one place gets the same packets, whatever its model's origin and quarter turns" (
  look: Rotation,
  seed: u32,
) {
  var rng = random.new(seed)
  camera = Camera { position: random_position(edit rng, 300), rotation: look }
  for turns in 0..64 {
    // The corners lie all around the camera, so most faces that are in view are cut.
    places = [0, 1, 2].map(_ => random_position(edit rng, 1000))
    in_place = places.map(place => Vertex(i16(place.x), i16(place.y), i16(place.z)))

    origin = random_position(edit rng, 30_000)
    rotation = Rotation { yaw: turns * 1024, pitch: turns / 4 * -1024, roll: turns / 16 * 1024 }
    moved =
      triangle(places.map(place => vertex_at(place, origin, rotation)), origin, is_two_sided: true)
    expect packets_of(Model { ..moved, rotation }, camera)
      == packets_of(triangle(in_place, Position(0, 0, 0), is_two_sided: true), camera)
  }
}

fn expect_no_overlap(packets: [Packet]) {
  var runs = List<(Int, Int)>()
  for packet in packets {
    var scanner = Scanner.of(packet.corners, 240) else continue
    for y in scanner.row..scanner.end_row {
      span = scanner.next_span()
      (left, right) = (max(span.0, 0), min(span.1, 320))
      if left < right { runs.push((y * 320 + left, y * 320 + right)) }
    }
  }

  runs.sort_by_int(run => run.0)
  for at in 1..runs.size { expect runs[at - 1].1 <= runs[at].0 }
}

// Returns a place that's within a few pixels of the guard band, or a few units of the near plane.
fn place_near_cut(edit rng: random.Rng) -> Position {
  (side, inset, along) = (i32(2 * rng.below(2) - 1), i32(rng.below(8)), i32(rng.below(801) - 400))
  match rng.below(3) {
    0 => Position(side * (576 - inset), along, 512)
    1 => Position(along, side * (496 - inset), 512)
    else => Position(along / 40, side * inset, 16 + inset)
  }
}

test "faces that meet at a corner never overlap, however close to it they're cut" (
  seed: u32,
  is_two_sided: Bool,
) {
  paint = each(Paint.flat(gray), Paint.smooth([gray; 3]))
  var rng = random.new(seed)
  for _ in 0..20 {
    // Rounding does the most to a corner that's sharp or blunt.
    lean = i16(rng.below(2400))
    rim = [Vertex(lean, 600, 0), Vertex(900, 0, 0), Vertex(-lean, -600, 0), Vertex(-900, 0, 0)]
    position = place_near_cut(edit rng)
    rotation = Rotation {
      yaw: rng.below(512) - 256,
      pitch: rng.below(512) - 256,
      roll: rng.below(4096),
    }

    expect_no_overlap([0, 1, 2, 3].flat_map(i => {
      var vertices = [Vertex(0, 0, 0), rim[i], rim[(i + 1) % 4]]
      vertices.rotate_left(rng.below(3))
      packets_of(Model { ..triangle(vertices, position, is_two_sided, paint), rotation })
    }))
  }
}
