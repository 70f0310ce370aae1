// Runs random consoles on random scenes, and compares each frame with one that's worked out alone.

import polycon {
  Blend, Camera, Color, Costs, Face, Frame, Mapping, Mesh, Model, NoSuchTexture, OutOfSpace, Paint,
  Pipeline, Position, Rotation, Settings, Texel,
}
import random { Rng }
import ./helpers/chance { random_position, random_vertex, within }
import ./helpers/frames { render }
import ./helpers/meshes { with_blend }
import ./helpers/plain_frame { Scene, plain_frame }
import ./helpers/plain_painter { pattern_textures }

fn random_color(edit rng: Rng) -> Color {
  Color(u8(rng.below(256)), u8(rng.below(256)), u8(rng.below(256)))
}

fn random_texel(edit rng: Rng) -> Texel { Texel(u8(rng.below(256)), u8(rng.below(256))) }

fn random_paint(edit rng: Rng) -> Paint {
  match rng.below(3) {
    0 => :flat(random_color(edit rng))
    1 => :smooth([random_color(edit rng), random_color(edit rng), random_color(edit rng)])
    else => :textured(Mapping {
      texture: u16(rng.below(2)),
      corners: [random_texel(edit rng), random_texel(edit rng), random_texel(edit rng)],
      tint: random_color(edit rng),
    })
  }
}

fn random_blend(edit rng: Rng) -> Blend {
  if rng.below(2) == 0 { :solid } else { Blend.all[rng.below(Blend.all.size)] }
}

fn random_mesh(edit rng: Rng) -> Mesh {
  reach = [60, 200, 900][rng.below(3)]
  vertices = List.filled_by(3 + rng.below(6), _ => random_vertex(edit rng, reach))

  Mesh(vertices, List.filled_by(rng.below(7), _ => {
    corners = [0, 1, 2].map(_ => u16(rng.below(vertices.size)))
    Face {
      corners: [corners[0], corners[1], corners[2]],
      paint: random_paint(edit rng),
      is_two_sided: rng.below(3) > 0,
      blend: random_blend(edit rng),
    }
  }))
}

// A zero angle takes a shorter path through the code, so a third of them are zero.
fn random_rotation(edit rng: Rng, reach: Size) -> Rotation {
  angles = [0, 1, 2].map(_ => if rng.below(3) == 0 { 0 } else { within(edit rng, reach) })
  Rotation { yaw: angles[0], pitch: angles[1], roll: angles[2] }
}

fn random_scene(edit rng: Rng, settings: Settings) -> Scene {
  camera = Camera {
    position: Position { ..random_position(edit rng, 150), z: i32(within(edit rng, 300) - 300) },
    rotation: random_rotation(edit rng, 400),
    focal_length: u16(2 << rng.below(6)),
    near: i32(1 + rng.below(100)),
    far: i32(400 + rng.below(1000)),
  }

  var models = List.filled_by(rng.below(9), _ => Model {
    mesh: random_mesh(edit rng),
    position: Position { ..random_position(edit rng, 150), z: i32(within(edit rng, 300)) },
    rotation: random_rotation(edit rng, 5000),
    is_optional: rng.below(3) > 0,
    depth_bias: i32(within(edit rng, 200)),
    blend: random_blend(edit rng),
    is_sprite: rng.below(4) == 0,
  })

  // A model's twin ties with it for distance and for buckets.
  if rng.choice(models) is some(twin) { models.push(twin) }
  Scene { settings, camera, models, background: random_color(edit rng) }
}

// Makes a few replacements, in the pipeline and in the record of which pattern each index holds.
fn replace_some(edit rng: Rng, edit pipeline: Pipeline, edit patterns: [u16; 3]) {
  before = pipeline.timeline
  for _ in 0..rng.below(3) {
    (index, pattern) = (rng.below(5) - 1, u16(rng.below(3)))
    texture = pattern_textures()[pattern]
    if 0 <= index < 3 {
      pipeline.replace_texture(index, texture)
      patterns[index] = pattern
    } else {
      expect pipeline.replace_texture(index, texture) fails NoSuchTexture { index, count: 3 }
    }
  }

  expect pipeline.timeline == before
}

test "every frame comes back as it was submitted, whatever its models, camera and textures" (
  seed: u32,
  costs: Costs,
) {
  var rng = random.new(seed)
  settings = Settings {
    width: 1 + rng.below(20),
    height: 1 + rng.below(8),
    packets_per_buffer: rng.below(20),
    buckets: [1, 3, 20, 65_536][rng.below(4)],
    costs,
  }

  var pipeline = Pipeline(settings, pattern_textures()), waiting: Frame? = none, number = 0
  var patterns: [u16; 3] = [0, 1, 2]
  for _ in 0..8 {
    replace_some(edit rng, edit pipeline, edit patterns)
    scene = Scene { ..random_scene(edit rng, settings), patterns }
    Scene { camera, models, background, .. } = scene
    next = plain_frame(scene) catch OutOfSpace { needed, capacity } {
      expect pipeline.submit(camera, models, background) fails OutOfSpace { needed, capacity }
      continue
    }

    // The painter works on the waiting frame while the geometry unit works on the next.
    lead = (waiting?.painter_cycles else 0) - next.geometry_cycles
    expect pipeline.submit(camera, models, background)
      == waiting.map(frame => Frame { ..frame, geometry_stall: max(lead, 0) })
    waiting = Frame { ..next, number, painter_stall: max(-lead, 0) }
    number += 1

    replace_some(edit rng, edit pipeline, edit patterns)
    if rng.below(5) == 0 and waiting.take() is some(frame) {
      expect pipeline.flush() == Frame { ..frame, geometry_stall: frame.painter_cycles }
    }
  }

  expect pipeline.flush()
    == waiting.map(frame => Frame { ..frame, geometry_stall: frame.painter_cycles })
}

test "clear texels and blends change no frame's packets, drops or geometry cycles" (seed: u32) {
  var rng = random.new(seed)
  settings = Settings { width: 20, height: 8, packets_per_buffer: rng.below(20) }
  Scene { camera, models, .. } = random_scene(edit rng, settings)
  solids =
    models.map(model => Model { ..model, mesh: with_blend(model.mesh, :solid), blend: :solid })
  textures = pattern_textures()

  solid = render(
    camera,
    solids,
    [textures[0], textures[0]],
    settings,
  ) catch OutOfSpace { needed, capacity } {
    expect render(camera, models, textures, settings) fails OutOfSpace { needed, capacity }
    return
  }

  frame = render(camera, models, textures, settings)
  expect frame.packets == solid.packets and frame.dropped == solid.dropped
  expect frame.geometry_cycles == solid.geometry_cycles
}
