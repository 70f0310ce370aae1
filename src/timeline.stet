// Simulated time, in cycles.
//
// The geometry unit can't start a frame until the painter has freed a buffer, and the painter can't
// start until the geometry unit has filled one. With two buffers, both happen at the same moment.
// So the units start each round together, and the one that finishes first stalls until the swap.

import ./geometry
import ./painter
import ./picture { Side }

// How many cycles each piece of work takes.
pub data Costs {
  // The geometry unit pays these.
  model: u16 = 200,
  vertex: u16 = 24,
  face: u16 = 16,
  packet_write: u16 = 40,
  bucket_clear: u16 = 1,

  // The painter pays these.
  row_clear: u16 = 20,
  bucket_walk: u16 = 1,
  packet_setup: u16 = 24,
  flat_pixel: u16 = 1,
}

internal fn Costs.of_geometry(self, work: geometry.Work, buckets: geometry.BucketCount) -> Size {
  buckets * @bucket_clear
    + work.models * @model
    + work.vertices * @vertex
    + work.faces * @face
    + work.packets * @packet_write
}

internal fn Costs.of_painting(
  self,
  work: painter.Work,
  buckets: geometry.BucketCount,
  rows: Side,
) -> Size {
  rows * @row_clear
    + buckets * @bucket_walk
    + work.packets * @packet_setup
    + work.flat_pixels * @flat_pixel
}

// How one unit has spent its time. `stalls` counts the times that it had to wait for the other.
pub data Usage { busy_cycles: Int = 0, stall_cycles: Int = 0, stalls: Int = 0 }

fn Usage.add_round(edit self, busy: Size, length: Size) {
  @busy_cycles += busy
  @stall_cycles += length - busy
  if busy < length { @stalls += 1 }
}

pub type Timeline {
  pub readonly cycles: Int = 0,
  pub readonly geometry: Usage = Usage {},
  pub readonly painter: Usage = Usage {},
}
  claim @geometry.busy_cycles + @geometry.stall_cycles == @cycles
  claim @painter.busy_cycles + @painter.stall_cycles == @cycles

internal fn Timeline.new() -> Timeline { Timeline {} }

// The cycles for which each unit waited in one round.
pub data Stalls { geometry: Size, painter: Size }

// Runs the two units side by side, until both have finished.
internal fn Timeline.run_round(edit self, geometry_cycles: Size, painter_cycles: Size) -> Stalls {
  // They finish together, and never both wait.
  claim geometry_cycles + result.geometry == @cycles - old @cycles
  claim painter_cycles + result.painter == @cycles - old @cycles
  claim result.geometry == 0 or result.painter == 0
  claim records(old @geometry, @geometry, result.geometry)
  claim records(old @painter, @painter, result.painter)

  length = max(geometry_cycles, painter_cycles)
  @cycles += length
  @geometry.add_round(geometry_cycles, length)
  @painter.add_round(painter_cycles, length)
  Stalls { geometry: length - geometry_cycles, painter: length - painter_cycles }
}

spec fn records(before: Usage, after: Usage, stall: Int) -> Bool {
  after.stall_cycles == before.stall_cycles + stall
    and after.stalls == before.stalls + Int(stall > 0)
}
