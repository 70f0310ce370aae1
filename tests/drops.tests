// When space runs out, whole optional models are dropped. src/assembly.tests has more on which.

import polycon { Model, Position, Settings }
import ./helpers/colors { green, red }
import ./helpers/small_console { card, small, small_frame }

test "a dropped model leaves no trace, even if half of it would fit" {
  aside = Model { ..card(green, 200, is_optional: true), position: Position(12, 0, 200) }
  near = card(red, 100, is_optional: true)
  frame = small_frame([aside, near], Settings { ..small, packets_per_buffer: 3 })
  expect frame.dropped == [0] and frame.packets == 2
  expect frame.picture == small_frame([near]).picture
  expect frame.picture != small_frame([aside, near]).picture
}
