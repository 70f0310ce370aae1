// The graphics pipeline of an early 3D console.
//
// A geometry unit turns models into packets in fixed point, and links them into buckets by depth.
// Meanwhile a painter draws the frame before from back to front, with no depth memory. They swap
// two small packet buffers, and whichever finishes first has to wait.

pub module

must only panic explicitly

import ./src/angle
import ./src/assembly {
  are_just_enough, are_the_farthest, has_kept_models, kept_models_are_loaded, kept_packets,
  required_packets,
}
import ./src/blend
import ./src/buffer { PacketBuffer }
import ./src/counts { count_is_full, count_up }
import ./src/geometry { GeometryUnit }
import ./src/packet
import ./src/painter { Canvas }
import ./src/picture
import ./src/scene
import ./src/submission { Submission, buffer_shows_submission }
import ./src/texture
import ./src/timeline { geometry_time, is_after_round, painting_time, run_round }
import ./src/view { View }

pub type Camera = scene.Camera
pub type Model = scene.Model
pub type Position = scene.Position
pub type Rotation = angle.Rotation

pub type Mesh = scene.Mesh
pub type Vertex = scene.Vertex
pub type Face = scene.Face
pub type Paint = packet.Paint
pub type Blend = blend.Blend
pub type Color = picture.Color
pub type Mapping = packet.Mapping
pub type Texel = packet.Texel
pub type Texture = texture.Texture

pub type Side = picture.Side
pub type BucketCount = view.BucketCount
pub type Costs = timeline.Costs

pub type Picture = picture.Picture
pub type Timeline = timeline.Timeline
pub type Usage = timeline.Usage

pub type BadTexture = texture.BadTexture
pub type MissingVertex = scene.MissingVertex
pub type OutOfSpace = assembly.OutOfSpace

pub data MissingTexture { model: Size, texture: u16 }

MissingTexture is Shown {
  fn text(self) -> Text {
    "model {@model} uses texture {@texture}, which the pipeline doesn't have"
  }
}

// The texture to be replaced isn't one of the `count` that the pipeline has.
pub data NoSuchTexture { index: Int, count: Size }

NoSuchTexture is Shown {
  fn text(self) -> Text {
    "there's no texture {@index} to replace, among the {@count} that the pipeline has"
  }
}

// The number of angle steps in a circle.
pub const full_turn = angle.full_turn

// The console's hardware.
pub data Settings {
  width: Side = 320,
  height: Side = 240,
  packets_per_buffer: Size = 2048,
  buckets: BucketCount = 1024,
  costs: Costs = Costs {},
}

// A frame that has been painted. Its times are in simulated cycles.
pub data Frame {
  number: Int,  // Frames count from 0, and one that was refused has no number.
  picture: Picture,
  packets: Size,
  dropped: List<Size>,  // These index the models that were submitted, and the farthest is first.
  geometry_cycles: Size,
  painter_cycles: Size,
  painter_stall: Size,   // The painter waited this long for the frame's packets.
  geometry_stall: Size,  // The geometry unit waited this long to get the frame's buffer back.
}

// What's known of a frame that's waiting for the painter.
type Assembled {
  submission: ProofOnly<Submission>,
  background: Color,
  dropped: List<Size>,
  geometry_cycles: Size,
  painter_stall: Size,
}

// The painter's end of the pipeline.
type Painter {
  textures: List<Texture>,  // These are as they were when the last frame was accepted.
  buffer: PacketBuffer,
  waiting: Assembled? = none,
  frames_painted: Int = 0,
}
  claim @buffer.is_sealed == (@waiting is not none)
  claim if @buffer.is_sealed { @buffer.is_loaded(@textures.size) }

pub type Pipeline {
  pub readonly settings: Settings,
  pub readonly timeline: Timeline = Timeline(),
  free_buffer: PacketBuffer,
  painter: Painter,

  // The painter gets these with the next frame, so nothing changes under one that's waiting.
  replacements: Map<Int, Texture> = Map(),
}
  claim not @free_buffer.is_sealed
  claim @free_buffer.capacity == @settings.packets_per_buffer
  claim @painter.buffer.capacity == @settings.packets_per_buffer
  claim @free_buffer.bucket_count() == @settings.buckets
  claim @painter.buffer.bucket_count() == @settings.buckets
  claim @painter.has_its_frame(@settings)
  claim every index, _ in @replacements { 0 <= index < @painter.textures.size }
  claim every pub method {
    @settings == old @settings and @painter.textures.size == old @painter.textures.size
  }
  claim every pub method except [submit] { identical(@painter.textures, old @painter.textures) }
  claim every pub method except [replace_texture] {
    every index: Int {
      identical(@next_texture(index), (old self).next_texture(index))
    }
  }

pub fn Pipeline.new(
  settings: Settings = Settings {},
  take textures: List<Texture> = [],
) -> Pipeline {
  claim never panics
  claim result.settings == settings and identical(result.painter.textures, textures)
  claim result.painter.waiting is none and result.painter.frames_painted == 0
  claim every index: Int { identical(result.next_texture(index), textures.get(index)) }

  empty = PacketBuffer(settings.packets_per_buffer, settings.buckets)
  Pipeline { settings, free_buffer: empty, painter: Painter { textures, buffer: empty } }
}

// Assembles a frame while the one before it is painted, and returns that earlier one, if any.
// A call that fails changes nothing that a caller can see.
pub fn Pipeline.submit(
  edit self,
  camera: Camera,
  models: [Model],
  background: Color = Color(0, 0, 0),
) -> Frame? fails OutOfSpace | MissingTexture {
  claim never panics except [count_is_full]
  claim terminates
  claim before PacketBuffer.paint(buffer, _, _) { identical(buffer, old @painter.buffer) }
  claim if succeeds {
    @painter.waiting is not none and (result is none) == (old @painter.waiting is none)
  }

  claim if succeeds and result is some(frame) { frame.packets <= @settings.packets_per_buffer }
  claim if succeeds { PacketBuffer.paint.calls.size == Int(result is not none) }
  claim if fails {
    identical(self, Pipeline { ..old self, free_buffer: @free_buffer })
  }

  // A frame is refused for these two reasons, and no other.
  claim (fails MissingTexture)
    == any model in models { not model.mesh.is_loaded(@painter.textures.size) }
  claim if fails MissingTexture { model, texture } {
    model < models.size
      and models[model].mesh.last_texture() == texture
      and texture >= @painter.textures.size
  }

  claim if fails OutOfSpace { needed, capacity } {
    capacity == @settings.packets_per_buffer
      and needed > capacity
      and needed == required_packets(view_of(@settings, camera), models)
  }

  // This frame now waits, and the one that was waiting comes back as it was submitted.
  claim if succeeds and @painter.waiting is some(next) {
    identical(next.submission, Submission { view: view_of(@settings, camera), models, background })
      and next.painter_stall == max(next.geometry_cycles - (result?.painter_cycles else 0), 0)
      and (old @painter).gives(result, @settings, next.geometry_cycles)
      and @painter.frames_painted == old @painter.frames_painted + Int(result is not none)
      and is_after_round(
        @timeline,
        old @timeline,
        next.geometry_cycles,
        result?.painter_cycles else 0,
      )
  }

  // It will be painted with the textures that the pipeline has now.
  claim if succeeds {
    every index: Int {
      identical(@painter.textures.get(index), (old self).next_texture(index))
    }
  }

  for index, model in models {
    if model.mesh.last_texture() is some(highest) and highest >= @painter.textures.size {
      fail MissingTexture { model: index, texture: highest }
    }
  }

  var unit = GeometryUnit(camera, @settings.width, @settings.height, @settings.buckets)
  dropped = assembly.assemble(edit @free_buffer, edit unit, models)
  proof kept_models_are_loaded(@free_buffer, unit.view, models, dropped, @painter.textures.size)
  stored = @free_buffer.packets.size
  geometry_cycles = geometry_time(@settings.costs, unit.work, stored, @settings.buckets)
  (frame, painter_stall) = @painter.run(edit @timeline, @settings, geometry_cycles)

  load_replacements(edit @painter.textures, edit @replacements)
  swap(edit @free_buffer, edit @painter.buffer)
  @painter.waiting = Assembled {
    submission: proof_only(Submission { view: unit.view, models, background }),
    background,
    dropped,
    geometry_cycles,
    painter_stall,
  }

  frame
}

// Paints the frame that's waiting, if any, while the geometry unit stalls.
pub fn Pipeline.flush(edit self) -> Frame? {
  claim never panics except [count_is_full]
  claim terminates
  claim before PacketBuffer.paint(buffer, _, _) { identical(buffer, old @painter.buffer) }
  claim @painter.waiting is none and (result is none) == (old @painter.waiting is none)
  claim PacketBuffer.paint.calls.size == Int(result is not none)
  claim if result is some(frame) { frame.packets <= @settings.packets_per_buffer }
  claim (old @painter).gives(result, @settings, 0)
  claim @painter.frames_painted == old @painter.frames_painted + Int(result is not none)
  claim is_after_round(@timeline, old @timeline, 0, result?.painter_cycles else 0)

  @painter.run(edit @timeline, @settings, 0).0
}

// Replaces a texture in the frames that are submitted from now on. One that's already waiting keeps
// the old texture. This takes no simulated time.
pub fn Pipeline.replace_texture(edit self, index: Int, take texture: Texture) fails NoSuchTexture {
  claim never panics
  claim terminates
  claim succeeds == (0 <= index < @painter.textures.size)
  claim if fails NoSuchTexture(refusal) {
    refusal.index == index and refusal.count == @painter.textures.size
  }

  claim if succeeds { identical(@next_texture(index), texture) } else { identical(self, old self) }

  // It harms no other texture, nor the timeline or the frame that's waiting.
  claim every other: Int {
    other == index or identical(@next_texture(other), (old self).next_texture(other))
  }

  claim identical(self, Pipeline { ..old self, replacements: @replacements })

  count = @painter.textures.size
  if not (0 <= index < count) { fail NoSuchTexture { index, count } }
  @replacements[index] = texture
}

// Moves each replacement into its place.
fn load_replacements(edit textures: [Texture], edit replacements: Map<Int, Texture>) {
  proved require every index, _ in replacements { 0 <= index < textures.size }
  claim replacements.is_empty()
  claim every index, texture in textures {
    identical(texture, (old replacements).get(index) else (old textures)[index])
  }

  for index, edit texture in replacements { swap(edit textures[index], edit texture) }

  replacements.clear()
}

// Runs a round in which the geometry unit is busy for this long. Returns the frame that was painted
// in it, and the cycles for which the painter then stalled.
fn Painter.run(
  edit self,
  edit time: Timeline,
  settings: Settings,
  geometry_cycles: Size,
) -> (Frame?, Size) {
  proved require @has_its_frame(settings)
  claim (old self).gives(result.0, settings, geometry_cycles)
  claim result.1 == max(geometry_cycles - (result.0?.painter_cycles else 0), 0)
  claim is_after_round(time, old time, geometry_cycles, result.0?.painter_cycles else 0)

  assembled = @waiting.take() else return (none, run_round(edit time, geometry_cycles, 0).painter)

  var canvas = Canvas(settings.width, settings.height, assembled.background)
  packets = @buffer.packets.size
  @buffer.paint(edit canvas, @textures)
  prove every at in 0..settings.width * settings.height {
    assembled.submission.shows(
      assembled.dropped,
      @textures,
      at % settings.width,
      at / settings.width,
      canvas.pixels[at],
    )
  } by {
    buffer_shows_submission(
      old @buffer,
      assembled.submission,
      assembled.dropped,
      @textures,
      at % settings.width,
      at / settings.width,
      canvas.pixels[at],
    )
  }

  painter_cycles = painting_time(settings.costs, canvas.work, settings.buckets, settings.height)
  stalls = run_round(edit time, geometry_cycles, painter_cycles)

  frame = Frame {
    number: @frames_painted,
    picture: canvas.into_picture(),
    packets,
    dropped: assembled.dropped,
    geometry_cycles: assembled.geometry_cycles,
    painter_cycles,
    painter_stall: assembled.painter_stall,
    geometry_stall: stalls.geometry,
  }

  count_up(edit @frames_painted, 1)
  (frame, stalls.painter)
}

// The texture that the next frame to be submitted will have at this index, if there is one.
spec fn Pipeline.next_texture(self, index: Int) -> Texture? {
  @replacements.get(index) else @painter.textures.get(index)
}

// Whether this is the frame that's waiting, painted while the geometry unit is busy for this long.
spec fn Painter.gives(self, painted: Frame?, settings: Settings, geometry_cycles: Int) -> Bool {
  waiting = @waiting else return painted is none
  frame = painted else return false
  frame.number == @frames_painted
    and frame.dropped == waiting.dropped
    and drops_rightly(waiting.submission, frame.dropped, settings)
    and frame.packets
      == kept_packets(waiting.submission.view, waiting.submission.models, frame.dropped)
    and frame.geometry_cycles == waiting.geometry_cycles
    and frame.painter_stall == waiting.painter_stall
    and frame.geometry_stall == max(frame.painter_cycles - geometry_cycles, 0)
    and (frame.picture.width, frame.picture.height) == (settings.width, settings.height)
    and every at, pixel in frame.picture.pixels {
      waiting.submission.shows(
        frame.dropped,
        @textures,
        at % settings.width,
        at / settings.width,
        pixel,
      )
    }
}

// Whether the painter's buffer has the frame that's waiting, just as it was submitted.
spec fn Painter.has_its_frame(self, settings: Settings) -> Bool {
  waiting = @waiting else return true
  waiting.background == waiting.submission.background
    and drops_rightly(waiting.submission, waiting.dropped, settings)
    and has_kept_models(
      @buffer, waiting.submission.view, waiting.submission.models, waiting.dropped,
    )
}

spec fn drops_rightly(submission: Submission, dropped: [Size], settings: Settings) -> Bool {
  opaque
  are_the_farthest(submission.view.camera, submission.models, dropped)
    and are_just_enough(submission.view, submission.models, dropped, settings.packets_per_buffer)
}

spec fn view_of(settings: Settings, camera: Camera) -> View {
  View(camera, settings.width, settings.height, settings.buckets)
}
