// A face's warp changes gradually as it or the camera moves, whether or not the face is cut.

import polycon {
  Camera, Color, Face, Mapping, Mesh, Model, Paint, Position, Rotation, Texel, Texture, Vertex,
  full_turn,
}
import random
import ../src/axes { Axes }
import ../src/frustum { Frustum }
import ../src/geometry { GeometryUnit }
import ../src/packet { Packet, Point }
import ../src/vector { Vector }
import ./helpers/chance { random_vertex }
import ./helpers/colors { red, white }
import ./helpers/frames { blended_again, render }
import ./helpers/meshes { mapped, plain_texture, quad, tile }

const spots = [Position(-60, 30, -150), Position(5, 30, -4), Position(0, 30, 0)]

fn checkered_tile() -> Mesh { mapped(tile(200), Texel(0, 0), Texel(32, 32)) }

test "a checkered floor doesn't flicker as the camera makes a full turn" {
  set_time_limit(120s)
  position = spots[each(0..3)]
  checkers = Texture(32, 32, List.filled_by(32 * 32, at => [red, white][(at / 4 + at / 128) % 2]))
  floor = Model { mesh: checkered_tile() }

  var before = List<u16>()
  for yaw in 0..=full_turn {
    camera = Camera { position, rotation: Rotation { yaw } }
    pixels = render(camera, [floor], [checkers]).picture.pixels
    var changed = 0
    for at, pixel in before { changed += Int(pixel != pixels[at]) }
    expect changed <= 4000
    before = pixels
  }
}

test "a see-through floor blends no pixel twice as the camera makes a full turn" {
  set_time_limit(120s)
  position = spots[each(0..3)]
  mesh = each(quad(tile(200), white), checkered_tile())
  for yaw in 0..=full_turn {
    camera = Camera { position, rotation: Rotation { yaw } }
    frame = render(camera, [Model { mesh, blend: :half }], [plain_texture(white)])
    expect blended_again(frame) == 0
  }
}

// A level is a smooth face's red, or a textured one's u. These are at the face's corners.
const levels: [u8; 3] = [0, 255, 100]

const paints = [
  Paint.smooth([Color(levels[0], 0, 0), Color(levels[1], 0, 0), Color(levels[2], 0, 0)]),
  Paint.textured(Mapping {
    texture: 0,
    corners: [Texel(levels[0], 0), Texel(levels[1], 0), Texel(levels[2], 0)],
  }),
]

// One frame of a face. Each corner of what's left of it has its true level.
data Sight { packets: List<Packet>, corners: List<(Point, Int)> }

fn Sight.new(camera: Camera, model: Model) -> Sight {
  var unit = GeometryUnit(camera, 320, 240, 1)
  unit.process(model)

  (frustum, axes) = (Frustum(camera, 320, 240), Axes(camera.rotation))
  Position { x, y, z } = model.position
  points = model.mesh.vertices().map(vertex => {
    frustum.clip_point(axes.measure(Vector { x: vertex.x + x, y: vertex.y + y, z: vertex.z + z }))
  })

  corners = frustum.cut(points[0], points[1], points[2]).map(corner => {
    level = [0, 1, 2].sum(at => corner.weights[at] * levels[at]) / corner.weights.sum()
    (frustum.project(corner.point), level)
  })

  Sight { packets: unit.packets, corners }
}

// Whether each corner is within 2 pixels and 2 levels of one of the other's.
fn Sight.is_close_to(self, other: Sight) -> Bool {
  @corners.all(((a, level)) => other.corners.any(((b, other_level)) => {
    (a.x - b.x).abs() <= 2 and (a.y - b.y).abs() <= 2 and (level - other_level).abs() <= 2
  }))
}

fn Sight.level_at(self, x: Int, y: Int) -> Int? {
  for packet in @packets {
    [a, b, c] = packet.corners
    weights = [area(b, c, x, y), area(c, a, x, y), area(a, b, x, y)]
    if weights.any(weight => weight < 0) and weights.any(weight => weight > 0) { continue }
    fine: List<u16> = match packet.paint {
      :smooth(colors) => colors.map(color => u16(color.red) * 256)
      :textured(mapping) => mapping.u.corners
      :flat(_) => panic("no face here is flat")
    }

    return [0, 1, 2].sum(at => weights[at] * fine[at]) / (256 * weights.sum())
  }

  none
}

fn area(from: Point, to: Point, x: Int, y: Int) -> Int {
  (from.x - x) * (to.y - y) - (to.x - x) * (from.y - y)
}

// Each level has to be within 6 of those that were within 8 pixels. The face's rim is left out.
fn expect_gradual(before: Sight, after: Sight) {
  for y in 20..240 by 50 {
    for x in 10..320 by 60 {
      level = after.level_at(x, y) else continue
      if before.level_at(x, y) is some(old_level) and (level - old_level).abs() <= 6 { continue }
      around = [(-8, -8), (8, -8), (8, 8), (-8, 8)].filter_map(((right, down)) => {
        before.level_at(x + right, y + down)
      })

      if around.size == 4 {
        expect around.sorted()[0] - 6 <= level <= around.sorted()[3] + 6
      }
    }
  }
}

// This moves the camera or a face by small steps, and compares its paint before and after each. The
// paint may move about as fast as the corners of what's left of the face, and no faster.
test "a face's paint never leaps while its corners move slightly, cut or not" (seed: u32) {
  var rng = random.new(seed)
  for _ in 0..4 {
    // The face is large, so that a move of one unit is as slight as a turn of one step.
    vertices = [0, 1, 2].map(_ => {
      vertex = random_vertex(edit rng, 2000)
      Vertex { ..vertex, z: 1000 + vertex.z }
    })

    face = Face { corners: [0, 1, 2], paint: paints[rng.below(2)], is_two_sided: true }
    var model = Model { mesh: Mesh(vertices, [face]) }
    var camera = Camera { near: i32(16 + rng.below(500)) }
    var before = Sight(camera, model)
    (motion, way) = (rng.below(5), 2 * rng.below(2) - 1)
    for _ in 0..400 {
      match motion {
        0 => camera.rotation.yaw += way
        1 => camera.rotation.pitch += way
        2 => camera.rotation.roll += way
        3 => model.position.x += i32(way)
        else => model.position.z += i32(way)
      }

      after = Sight(camera, model)
      if before.is_close_to(after) and after.is_close_to(before) { expect_gradual(before, after) }
      before = after
    }
  }
}
