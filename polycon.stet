// The graphics pipeline of an early 3D console.
//
// A geometry unit turns models into packets in fixed point, and links them into buckets by depth.
// Meanwhile a painter draws the frame before from back to front, with no depth memory. They swap
// two small packet buffers, and whichever finishes first has to wait.

pub module

must only panic explicitly

import ./src/angle
import ./src/assembly {
  are_just_enough, are_the_farthest, has_kept_models, kept_models_are_loaded, kept_packets,
  required_packets,
}
import ./src/blend
import ./src/buffer { PacketBuffer }
import ./src/counts { count_is_full, count_up }
import ./src/geometry { GeometryUnit }
import ./src/packet
import ./src/painter { Canvas }
import ./src/picture
import ./src/scene
import ./src/submission { Submission, buffer_shows_submission }
import ./src/texture
import ./src/timeline { geometry_time, is_after_round, painting_time, run_round }
import ./src/view { View }

part src/painting_stage, src/pipeline_rules

pub type Camera = scene.Camera
pub type Model = scene.Model
pub type Position = scene.Position
pub type Rotation = angle.Rotation

pub type Mesh = scene.Mesh
pub type Vertex = scene.Vertex
pub type Face = scene.Face
pub type Paint = packet.Paint
pub type Blend = blend.Blend
pub type Color = picture.Color
pub type Mapping = packet.Mapping
pub type Texel = packet.Texel
pub type Texture = texture.Texture

pub type Side = picture.Side
pub type BucketCount = view.BucketCount
pub type Costs = timeline.Costs

pub type Picture = picture.Picture
pub type Timeline = timeline.Timeline
pub type Usage = timeline.Usage

pub type BadTexture = texture.BadTexture
pub type MissingVertex = scene.MissingVertex
pub type OutOfSpace = assembly.OutOfSpace

pub data MissingTexture { model: Size, texture: u16 }

MissingTexture is Shown {
  fn text(self) -> Text {
    "model {@model} uses texture {@texture}, which the pipeline doesn't have"
  }
}

// The texture to be replaced isn't one of the `count` that the pipeline has.
pub data NoSuchTexture { index: Int, count: Size }

NoSuchTexture is Shown {
  fn text(self) -> Text {
    "there's no texture {@index} to replace, among the {@count} that the pipeline has"
  }
}

// The number of angle steps in a circle.
pub const full_turn = angle.full_turn

// The console's hardware.
pub data Settings {
  width: Side = 320,
  height: Side = 240,
  packets_per_buffer: Size = 2048,
  buckets: BucketCount = 1024,
  costs: Costs = Costs {},
}

// A frame that has been painted. Its times are in simulated cycles.
pub data Frame {
  number: Int,  // Frames count from 0, and one that was refused has no number.
  picture: Picture,
  packets: Size,
  dropped: List<Size>,  // These index the models that were submitted, and the farthest is first.
  geometry_cycles: Size,
  painter_cycles: Size,
  painter_stall: Size,   // The painter waited this long for the frame's packets.
  geometry_stall: Size,  // The geometry unit waited this long to get the frame's buffer back.
}

// A console. `submit` gives it frames, which it returns a frame later, or in a `flush`.
pub type Pipeline {
  pub readonly settings: Settings,
  pub readonly timeline: Timeline = Timeline(),
  free_buffer: PacketBuffer,
  stage: PaintingStage,

  // The painter gets these with the next frame, so nothing changes under one that's waiting.
  replacements: Map<Int, Texture> = Map(),
}
  claim not @free_buffer.is_sealed
  claim @free_buffer.capacity == @settings.packets_per_buffer
  claim @stage.buffer.capacity == @settings.packets_per_buffer
  claim @free_buffer.bucket_count() == @settings.buckets
  claim @stage.buffer.bucket_count() == @settings.buckets
  claim @stage.has_its_frame(@settings)
  claim every index, _ in @replacements { 0 <= index < @stage.textures.size }
  claim every pub method {
    @settings == old @settings and @stage.textures.size == old @stage.textures.size
  }
  claim every pub method except [submit] { identical(@stage.textures, old @stage.textures) }
  claim every pub method except [replace_texture] {
    every index: Int {
      identical(@next_texture(index), (old self).next_texture(index))
    }
  }

pub fn Pipeline.new(
  settings: Settings = Settings {},
  take textures: List<Texture> = [],
) -> Pipeline {
  claim never panics
  claim result.settings == settings and identical(result.stage.textures, textures)
  claim result.stage.waiting is none and result.stage.frames_painted == 0
  claim every index: Int { identical(result.next_texture(index), textures.get(index)) }

  empty = PacketBuffer(settings.packets_per_buffer, settings.buckets)
  Pipeline { settings, free_buffer: empty, stage: PaintingStage { textures, buffer: empty } }
}

// Assembles a frame while the one before it is painted, and returns that earlier one, if any.
// A call that fails changes nothing that a caller can see.
pub fn Pipeline.submit(
  edit self,
  camera: Camera,
  models: [Model],
  background: Color = Color(0, 0, 0),
) -> Frame? fails OutOfSpace | MissingTexture {
  claim never panics except [count_is_full]
  claim terminates
  claim before PacketBuffer.paint(buffer, _, _) { identical(buffer, old @stage.buffer) }
  claim if succeeds {
    @stage.waiting is not none and (result is none) == (old @stage.waiting is none)
  }

  claim if succeeds and result is some(frame) { frame.packets <= @settings.packets_per_buffer }
  claim if succeeds { PacketBuffer.paint.calls.size == Int(result is not none) }
  claim if fails {
    identical(self, Pipeline { ..old self, free_buffer: @free_buffer })
  }

  // A frame is refused for these two reasons, and no other.
  claim (fails MissingTexture)
    == any model in models { not model.mesh.is_loaded(@stage.textures.size) }
  claim if fails MissingTexture { model, texture } {
    model < models.size
      and models[model].mesh.last_texture() == texture
      and texture >= @stage.textures.size
  }

  claim if fails OutOfSpace { needed, capacity } {
    capacity == @settings.packets_per_buffer
      and needed > capacity
      and needed == required_packets(view_of(@settings, camera), models)
  }

  // This frame now waits, and the one that was waiting comes back as it was submitted.
  claim if succeeds and @stage.waiting is some(next) {
    identical(next.submission, Submission { view: view_of(@settings, camera), models, background })
      and next.painter_stall == max(next.geometry_cycles - (result?.painter_cycles else 0), 0)
      and (old @stage).gives(result, @settings, next.geometry_cycles)
      and @stage.frames_painted == old @stage.frames_painted + Int(result is not none)
      and is_after_round(
        @timeline,
        old @timeline,
        next.geometry_cycles,
        result?.painter_cycles else 0,
      )
  }

  // It will be painted with the textures that the pipeline has now.
  claim if succeeds {
    every index: Int {
      identical(@stage.textures.get(index), (old self).next_texture(index))
    }
  }

  for index, model in models {
    if model.mesh.last_texture() is some(highest) and highest >= @stage.textures.size {
      fail MissingTexture { model: index, texture: highest }
    }
  }

  var unit = GeometryUnit(camera, @settings.width, @settings.height, @settings.buckets)
  dropped = assembly.assemble(edit @free_buffer, edit unit, models)
  proof kept_models_are_loaded(@free_buffer, unit.view, models, dropped, @stage.textures.size)
  stored = @free_buffer.packets.size
  geometry_cycles = geometry_time(@settings.costs, unit.work, stored, @settings.buckets)
  Round { painted, painter_stall } = @stage.run(edit @timeline, @settings, geometry_cycles)

  load_replacements(edit @stage.textures, edit @replacements)
  swap(edit @free_buffer, edit @stage.buffer)
  @stage.waiting = WaitingFrame {
    submission: proof_only(Submission { view: unit.view, models, background }),
    background,
    dropped,
    geometry_cycles,
    painter_stall,
  }

  painted
}

// Paints the frame that's waiting, if any, while the geometry unit stalls.
pub fn Pipeline.flush(edit self) -> Frame? {
  claim never panics except [count_is_full]
  claim terminates
  claim before PacketBuffer.paint(buffer, _, _) { identical(buffer, old @stage.buffer) }
  claim @stage.waiting is none and (result is none) == (old @stage.waiting is none)
  claim PacketBuffer.paint.calls.size == Int(result is not none)
  claim if result is some(frame) { frame.packets <= @settings.packets_per_buffer }
  claim (old @stage).gives(result, @settings, 0)
  claim @stage.frames_painted == old @stage.frames_painted + Int(result is not none)
  claim is_after_round(@timeline, old @timeline, 0, result?.painter_cycles else 0)

  @stage.run(edit @timeline, @settings, 0).painted
}

// Replaces a texture in the frames that are submitted from now on. One that's already waiting keeps
// the old texture. This takes no simulated time.
pub fn Pipeline.replace_texture(edit self, index: Int, take texture: Texture) fails NoSuchTexture {
  claim never panics
  claim terminates
  claim succeeds == (0 <= index < @stage.textures.size)
  claim if fails NoSuchTexture(refusal) {
    refusal.index == index and refusal.count == @stage.textures.size
  }

  claim if succeeds { identical(@next_texture(index), texture) } else { identical(self, old self) }

  // It harms no other texture, nor the timeline or the frame that's waiting.
  claim every other: Int {
    other == index or identical(@next_texture(other), (old self).next_texture(other))
  }

  claim identical(self, Pipeline { ..old self, replacements: @replacements })

  count = @stage.textures.size
  if not (0 <= index < count) { fail NoSuchTexture { index, count } }
  @replacements[index] = texture
}
