// The graphics pipeline of an early 3D console.
//
// A geometry unit turns models into packets in fixed point, and links them into buckets by depth.
// Meanwhile a painter draws the frame before from back to front, with no depth memory. They swap
// two small packet buffers, and whichever finishes first has to wait.

pub module

import ./src/assembly
import ./src/buffer { PacketBuffer }
import ./src/counts { count_up }
import ./src/fixed
import ./src/geometry { GeometryUnit }
import ./src/packet
import ./src/painter { Canvas }
import ./src/picture
import ./src/scene
import ./src/texture
import ./src/timeline { geometry_time, painting_time, run_round }
import ./src/view

pub type Camera = scene.Camera
pub type Model = scene.Model
pub type Position = scene.Position
pub type Rotation = fixed.Rotation

pub type Mesh = scene.Mesh
pub type Vertex = scene.Vertex
pub type Face = scene.Face
pub type Paint = packet.Paint
pub type Color = picture.Color
pub type Mapping = packet.Mapping
pub type Texel = packet.Texel
pub type Texture = texture.Texture

pub type Side = picture.Side
pub type BucketCount = view.BucketCount
pub type Costs = timeline.Costs

pub type Picture = picture.Picture
pub type Timeline = timeline.Timeline
pub type Usage = timeline.Usage

pub type BadTexture = texture.BadTexture
pub type MissingVertex = scene.MissingVertex
pub type OutOfSpace = assembly.OutOfSpace

pub data MissingTexture { model: Size, texture: u16 }

MissingTexture is Shown {
  fn text(self) -> Text {
    "model {@model} uses texture {@texture}, which the pipeline doesn't have"
  }
}

// The number of angle steps in a circle.
pub const full_turn = fixed.full_turn

// The console's hardware.
pub data Settings {
  width: Side = 320,
  height: Side = 240,
  packets_per_buffer: Size = 2048,
  buckets: BucketCount = 1024,
  costs: Costs = Costs {},
}

// A frame that has been painted. Its times are in simulated cycles.
pub data Frame {
  number: Int,  // Frames count from 0, and one that was refused has no number.
  picture: Picture,
  packets: Size,
  dropped: List<Size>,  // These index the models that were submitted, and the farthest is first.
  geometry_cycles: Size,
  painter_cycles: Size,
  painter_stall: Size,   // The painter waited this long for the frame's packets.
  geometry_stall: Size,  // The geometry unit waited this long to get the frame's buffer back.
}

// What's known of a frame that's waiting for the painter.
type Assembled {
  background: Color,
  dropped: List<Size>,
  geometry_cycles: Size,
  painter_stall: Size,
}

// The painter's end of the pipeline.
type Painter {
  textures: List<Texture>,
  buffer: PacketBuffer,
  waiting: Assembled? = none,
  frames_painted: Int = 0,
}
  claim @buffer.is_sealed == (@waiting is not none)

pub type Pipeline {
  pub readonly settings: Settings,
  pub readonly timeline: Timeline = Timeline(),
  free_buffer: PacketBuffer,
  painter: Painter,
}
  claim not @free_buffer.is_sealed
  claim @free_buffer.capacity == @settings.packets_per_buffer
  claim @painter.buffer.capacity == @settings.packets_per_buffer

// The textures can't be changed later, so they can't change under a frame that's waiting.
pub fn Pipeline.new(
  settings: Settings = Settings {},
  take textures: List<Texture> = [],
) -> Pipeline {
  empty = PacketBuffer(settings.packets_per_buffer, settings.buckets)
  Pipeline { settings, free_buffer: empty, painter: Painter { textures, buffer: empty } }
}

// Assembles a frame while the one before it is painted, and returns that earlier one, if any.
// A call that fails changes nothing that a caller can see.
pub fn Pipeline.submit(
  edit self,
  camera: Camera,
  models: [Model],
  background: Color = Color(0, 0, 0),
) -> Frame? fails OutOfSpace | MissingTexture {
  claim before PacketBuffer.paint(buffer, _, _) { identical(buffer, old @painter.buffer) }
  claim if succeeds {
    @painter.waiting is not none and (result is none) == (old @painter.waiting is none)
  }

  claim if succeeds and result is some(frame) { frame.packets <= @settings.packets_per_buffer }
  claim if succeeds { PacketBuffer.paint.calls.size == Int(result is not none) }
  claim if fails {
    identical(self, Pipeline { ..old self, free_buffer: @free_buffer })
  }

  for index, model in models {
    if model.mesh.last_texture() is some(highest) and highest >= @painter.textures.size {
      fail MissingTexture { model: index, texture: highest }
    }
  }

  var unit = GeometryUnit(camera, @settings.width, @settings.height, @settings.buckets)
  dropped = assembly.assemble(edit @free_buffer, edit unit, camera, models)
  stored = @free_buffer.packets.size
  geometry_cycles = geometry_time(@settings.costs, unit.work, stored, @settings.buckets)
  (frame, painter_stall) = @painter.run(edit @timeline, @settings, geometry_cycles)

  swap(edit @free_buffer, edit @painter.buffer)
  @painter.waiting = Assembled { background, dropped, geometry_cycles, painter_stall }
  frame
}

// Paints the frame that's waiting, if any, while the geometry unit stalls.
pub fn Pipeline.flush(edit self) -> Frame? {
  claim before PacketBuffer.paint(buffer, _, _) { identical(buffer, old @painter.buffer) }
  claim @painter.waiting is none and (result is none) == (old @painter.waiting is none)
  claim PacketBuffer.paint.calls.size == Int(result is not none)
  claim if result is some(frame) { frame.packets <= @settings.packets_per_buffer }

  @painter.run(edit @timeline, @settings, 0).0
}

// Runs a round in which the geometry unit is busy for this long. Returns the frame that was painted
// in it, and the cycles for which the painter then stalled.
fn Painter.run(
  edit self,
  edit time: Timeline,
  settings: Settings,
  geometry_cycles: Size,
) -> (Frame?, Size) {
  assembled = @waiting.take() else return (none, run_round(edit time, geometry_cycles, 0).painter)

  var canvas = Canvas(settings.width, settings.height, assembled.background)
  packets = @buffer.packets.size
  @buffer.paint(edit canvas, @textures)
  painter_cycles = painting_time(settings.costs, canvas.work, settings.buckets, settings.height)
  stalls = run_round(edit time, geometry_cycles, painter_cycles)

  frame = Frame {
    number: @frames_painted,
    picture: canvas.into_picture(),
    packets,
    dropped: assembled.dropped,
    geometry_cycles: assembled.geometry_cycles,
    painter_cycles,
    painter_stall: assembled.painter_stall,
    geometry_stall: stalls.geometry,
  }

  count_up(edit @frames_painted, 1)
  (frame, stalls.painter)
}
