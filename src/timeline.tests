test "the unit that finishes first stalls, and in a tie neither does" {
  var timeline = Timeline()
  expect run_round(edit timeline, 100, 30) == Stalls { geometry: 0, painter: 70 }
  expect run_round(edit timeline, 50, 50) == Stalls { geometry: 0, painter: 0 }
  expect run_round(edit timeline, 10, 15) == Stalls { geometry: 5, painter: 0 }
  expect run_round(edit timeline, 0, 1) == Stalls { geometry: 1, painter: 0 }
  expect timeline.cycles == 166
  expect timeline.geometry == Usage { busy_cycles: 160, stall_cycles: 6, stalls: 2 }
  expect timeline.painter == Usage { busy_cycles: 96, stall_cycles: 70, stalls: 1 }
}
