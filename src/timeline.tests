import sim
import tasks

test "the unit that finishes first stalls, and in a tie neither does" {
  var timeline = Timeline()
  expect run_round(edit timeline, 100, 30) == Stalls { geometry: 0, painter: 70 }
  expect run_round(edit timeline, 50, 50) == Stalls { geometry: 0, painter: 0 }
  expect run_round(edit timeline, 10, 15) == Stalls { geometry: 5, painter: 0 }
  expect run_round(edit timeline, 0, 1) == Stalls { geometry: 1, painter: 0 }
  expect timeline.cycles == 166
  expect timeline.geometry == Usage { busy_cycles: 160, stall_cycles: 6, stalls: 2 }
  expect timeline.painter == Usage { busy_cycles: 96, stall_cycles: 70, stalls: 1 }
}

fn slowest_painting(pixels: Int) -> Size {
  costs = Costs { row_clear: 0, bucket_walk: 0, flat_pixel: u16.max_value() }
  painting_time(costs, painter.Work { flat_pixels: pixels }, 1, 1)
}

test "a frame's cycles are exact up to their limit, and past it they panic and never wrap" {
  expect slowest_painting(1 << 40) == (1 << 56) - (1 << 40)
  sim.allow_panics(1)
  expect tasks.isolated(() => slowest_painting(1 << 41)) fails tasks.StopReport { .. }
}
