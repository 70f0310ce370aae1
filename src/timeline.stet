// Simulated time, in cycles.
//
// The geometry unit can't start a frame until the painter has freed a buffer, and the painter can't
// start until the geometry unit has filled one. With two buffers, both happen at the same moment.
// So the units start each round together, and the one that finishes first stalls until the swap.

import ./counts { as_cycles, count_up }
import ./geometry
import ./painter
import ./picture { Side }
import ./view { BucketCount }

// How many cycles each piece of work takes.
pub data Costs {
  // The geometry unit pays these.
  model: u16 = 200,
  vertex: u16 = 24,
  face: u16 = 16,
  packet_write: u16 = 40,
  bucket_clear: u16 = 1,

  // The painter pays these.
  row_clear: u16 = 20,
  bucket_walk: u16 = 1,
  packet_setup: u16 = 24,
  flat_pixel: u16 = 1,
  smooth_pixel: u16 = 2,
  textured_pixel: u16 = 2,
  blended_pixel: u16 = 1,  // This is on top of what the pixel's paint costs.
}

pub fn geometry_time(
  costs: Costs,
  work: geometry.Work,
  stored_packets: Size,
  buckets: BucketCount,
) -> Size {
  as_cycles(
    i128(buckets) * costs.bucket_clear
      + i128(work.models) * costs.model
      + i128(work.vertices) * costs.vertex
      + i128(work.faces) * costs.face
      + i128(stored_packets) * costs.packet_write
  )
}

pub fn painting_time(costs: Costs, work: painter.Work, buckets: BucketCount, rows: Side) -> Size {
  as_cycles(
    i128(rows) * costs.row_clear
      + i128(buckets) * costs.bucket_walk
      + i128(work.packets) * costs.packet_setup
      + i128(work.flat_pixels) * costs.flat_pixel
      + i128(work.smooth_pixels) * costs.smooth_pixel
      + i128(work.textured_pixels) * costs.textured_pixel
      + i128(work.blended_pixels) * costs.blended_pixel
  )
}

// How one unit has spent its time. `stalls` counts the times that it had to wait for the other.
pub data Usage { busy_cycles: Int = 0, stall_cycles: Int = 0, stalls: Int = 0 }

fn Usage.add_round(edit self, busy: Size, length: Size) {
  count_up(edit @busy_cycles, busy)
  count_up(edit @stall_cycles, length - busy)
  if busy < length { count_up(edit @stalls, 1) }
}

pub type Timeline {
  pub readonly cycles: Int = 0,
  pub readonly geometry: Usage = Usage {},
  pub readonly painter: Usage = Usage {},
}
  claim @geometry.busy_cycles + @geometry.stall_cycles == @cycles
  claim @painter.busy_cycles + @painter.stall_cycles == @cycles

pub fn Timeline.new() -> Timeline { Timeline {} }

// The cycles for which each unit waited in one round.
pub data Stalls { geometry: Size, painter: Size }

// Runs the two units side by side, until both have finished.
pub fn run_round(edit timeline: Timeline, geometry_cycles: Size, painter_cycles: Size) -> Stalls {
  // They finish together, and never both wait.
  claim geometry_cycles + result.geometry == timeline.cycles - old timeline.cycles
  claim painter_cycles + result.painter == timeline.cycles - old timeline.cycles
  claim result.geometry == 0 or result.painter == 0
  claim records(old timeline.geometry, timeline.geometry, result.geometry)
  claim records(old timeline.painter, timeline.painter, result.painter)

  length = max(geometry_cycles, painter_cycles)
  count_up(edit timeline.cycles, length)
  timeline.geometry.add_round(geometry_cycles, length)
  timeline.painter.add_round(painter_cycles, length)
  Stalls { geometry: length - geometry_cycles, painter: length - painter_cycles }
}

// Whether one round, in which the units were busy for these cycles, led from `before` to `after`.
pub spec fn is_after_round(
  after: Timeline,
  before: Timeline,
  geometry_cycles: Int,
  painter_cycles: Int,
) -> Bool {
  after.cycles == before.cycles + max(geometry_cycles, painter_cycles)
    and records(before.geometry, after.geometry, max(painter_cycles - geometry_cycles, 0))
    and records(before.painter, after.painter, max(geometry_cycles - painter_cycles, 0))
}

spec fn records(before: Usage, after: Usage, stall: Int) -> Bool {
  after.stall_cycles == before.stall_cycles + stall
    and after.stalls == before.stalls + Int(stall > 0)
}
