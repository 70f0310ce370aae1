// Models that meet edge to edge leave no gap, and paint no pixel twice.

import polycon { Blend, Camera, Face, Frame, Mesh, Model, Position, Rotation, Settings, Vertex }
import ./helpers/colors { black, green, levels }
import ./helpers/frames { pixels_of, render }
import ./helpers/meshes { quad, tile, with_blend }

const above = Camera {
  position: Position(41, 170, 19),
  rotation: Rotation { yaw: 268, pitch: -450 },
}

// The outermost tiles have their middles at `reach`.
fn tiled_floor(reach: Int = 1900) -> List<Model> {
  mesh = quad(tile())
  var models = List<Model>()
  for z in -reach..=reach by 200 {
    for x in -reach..=reach by 200 {
      models.push(Model { mesh, position: Position(i32(x), 0, i32(z)) })
    }
  }

  models
}

fn as_one_mesh(tiles: [Model]) -> Mesh {
  var vertices = List<Vertex>(), faces = List<Face>()
  for model in tiles {
    first = u16(vertices.size)
    for face in model.mesh.faces() {
      [a, b, c] = face.corners
      faces.push(Face { ..face, corners: [first + a, first + b, first + c] })
    }

    for vertex in model.mesh.vertices() {
      vertices.push(Vertex(i16(vertex.x + model.position.x), 0, i16(vertex.z + model.position.z)))
    }
  }

  Mesh(vertices, faces)
}

// The painter's cycles count a flat pixel each time that it's painted.
fn repainted_pixels(frame: Frame) -> Int {
  Settings { costs, buckets, height, .. } = Settings {}
  overhead =
    height * costs.row_clear + buckets * costs.bucket_walk + frame.packets * costs.packet_setup
  (frame.painter_cycles - overhead) / costs.flat_pixel - pixels_of(frame, green)
}

test "a floor of tiles paints each pixel once, as one mesh does" {
  frame = render(above, tiled_floor())
  expect pixels_of(frame, green) == 76_800
  expect repainted_pixels(frame) == 0

  whole = render(above, [Model { mesh: as_one_mesh(tiled_floor()) }])
  expect frame.packets == whole.packets and frame.painter_cycles == whole.painter_cycles
}

test "a see-through floor blends each pixel once, even on the tiles that are cut" {
  (mesh, blend) = each((with_blend(quad(tile()), :half), Blend.solid), (quad(tile()), Blend.half))
  frame = render(above, tiled_floor().map(model => Model { ..model, mesh, blend }))
  expect pixels_of(frame, levels(0, 15, 0)) == 76_800
  expect frame.packets == 35 and frame.painter_cycles == 160_264
}

test "no crack opens in a floor of tiles as the camera turns" {
  camera = Camera { ..above, rotation: Rotation { ..above.rotation, yaw: 64 * each(0..64) } }
  frame = render(camera, tiled_floor())
  expect pixels_of(frame, black) == 0 and repainted_pixels(frame) == 0
}

test "tiles that are turned by quarter turns leave no crack" {
  var tiles = tiled_floor()
  for at in 0..tiles.size { tiles[at].rotation.yaw = at % 4 * 1024 }
  frame = render(above, tiles)
  expect pixels_of(frame, black) == 0 and repainted_pixels(frame) == 0
}

fn far_off(position: Position) -> Position {
  Position(position.x + 1_000_000, position.y, position.z + 1_000_000)
}

test "a floor of tiles looks the same far from the origin" {
  tiles = tiled_floor().map(model => Model { ..model, position: far_off(model.position) })
  expect render(Camera { ..above, position: far_off(above.position) }, tiles)
    == render(above, tiled_floor())
}

test "a tile that's cut close to its corner doesn't paint over its neighbor" {
  camera = each(
    Camera { position: Position(67, 219, 129), rotation: Rotation { yaw: 4028, pitch: -507 } },
    Camera {
      position: Position(111, 128, 194),
      rotation: Rotation { yaw: 2871, pitch: -242, roll: 795 },
      near: 200,
    },
  )

  expect repainted_pixels(render(camera, tiled_floor(500))) == 0
}
