// Each unit stalls just until the other is done. This compares long runs with a plain console,
// which follows SPEC.md, on rectangles that land on whole pixels.
//
// That console has no packets, links or rounds. It sorts and fills rectangles, and gives each unit
// a clock of its own, which waits for a buffer to be filled or freed.

import polycon { Camera, Costs, Frame, Model, OutOfSpace, Picture, Pipeline, Position, Settings }
import random
import ./helpers/colors { levels }
import ./helpers/meshes { quad, upright }

const side = 8
const capacity = 9
const camera = Camera { focal_length: 100, far: 800 }

// Each bucket is two layers deep. Only packets and pixels take time.
const settings = Settings {
  width: side,
  height: side,
  packets_per_buffer: capacity,
  buckets: 4,
  costs: Costs {
    model: 0,
    vertex: 0,
    face: 0,
    packet_write: 5,
    bucket_clear: 0,
    row_clear: 0,
    bucket_walk: 0,
    packet_setup: 0,
  },
}

// Its left and top are in pixels from the middle of the screen, and its depth is 100 for each
// layer.
data Card { left: Int, top: Int, size: Int, layer: Int, blue: u8, is_optional: Bool }

fn random_card(edit rng: random.Rng) -> Card {
  Card {
    left: rng.below(5) - 4,
    top: rng.below(5) - 4,
    size: 2 + 2 * rng.below(2),
    layer: 1 + rng.below(7),
    blue: u8(1 + rng.below(31)),
    is_optional: rng.below(5) < 3,
  }
}

fn Card.model(self) -> Model {
  reach = i16(@size * @layer)
  mesh = quad(upright(0, reach, -reach, 0), levels(0, 0, @blue))
  position = Position(i32(@left * @layer), i32(-@top * @layer), i32(100 * @layer))
  Model { mesh, position, is_optional: @is_optional }
}

fn Card.squared_distance(self) -> Int {
  ((@left + @size / 2).pow(2) + (@top + @size / 2).pow(2) + 100 * 100) * @layer * @layer
}

fn Card.covers(self, x: Int, y: Int) -> Bool {
  0 <= x - side / 2 - @left < @size and 0 <= y - side / 2 - @top < @size
}

fn picture_of(cards: [Card]) -> Picture {
  back_to_front = cards.sorted_by(card => -(card.layer / 2))
  pixels = List.filled_by(side * side, at => {
    u16(back_to_front.last_where(card => card.covers(at % side, at / side))?.blue else 0)
  })

  Picture { width: side, height: side, pixels }
}

type PlainConsole { frames: List<Frame> = [], painted_at: List<Int> = [], geometry_clock: Int = 0 }

fn PlainConsole.submit(edit self, cards: [Card]) {
  var kept = List.filled_by(cards.size, index => index), dropped = List<Size>()
  while 2 * kept.size > capacity {
    optional = kept.filter(index => cards[index].is_optional)
    farthest = optional.max_by(index => (cards[index].squared_distance(), index))
      else panic("the required cards fit")
    kept.retain(index => index != farthest)
    dropped.push(farthest)
  }

  shown = kept.map(index => cards[index])
  (geometry_cycles, painter_cycles) = (10 * shown.size, shown.sum(card => card.size * card.size))
  @geometry_clock += geometry_cycles
  painter_clock = @painted_at.last() else 0
  painting_starts = max(painter_clock, @geometry_clock)

  // The next frame will need the buffer that the one before this has.
  @wait_for_painter()
  @painted_at.push(painting_starts + painter_cycles)
  @frames.push(Frame {
    number: @frames.size,
    picture: picture_of(shown),
    packets: 2 * shown.size,
    dropped,
    geometry_cycles,
    painter_cycles,
    painter_stall: painting_starts - painter_clock,
    geometry_stall: 0,
  })
}

fn PlainConsole.wait_for_painter(edit self) {
  while @painted_at.last() is some(done) and @geometry_clock < done {
    @geometry_clock += 1
    @frames[@frames.size - 1].geometry_stall += 1
  }
}

test "pictures, drops and stalls match a plain model" (seed: u32) {
  var rng = random.new(seed), pipeline = Pipeline(settings), plain = PlainConsole {}
  var frames = List<Frame>()
  for _ in 0..30 {
    cards = List.filled_by(rng.below(10), _ => random_card(edit rng))
    models = cards.map(card => card.model())
    required = 2 * cards.count(card => not card.is_optional)
    if required > capacity {
      expect pipeline.submit(camera, models) fails OutOfSpace { .. }
      continue
    }

    plain.submit(cards)
    if pipeline.submit(camera, models) is some(frame) { frames.push(frame) }
    expect frames.size == plain.frames.size - 1
    if rng.below(8) == 0 {
      plain.wait_for_painter()
      frames.push(try pipeline.flush())
    }
  }

  plain.wait_for_painter()
  if pipeline.flush() is some(frame) { frames.push(frame) }
  expect frames == plain.frames

  time = pipeline.timeline
  expect time.cycles == plain.geometry_clock
  expect time.geometry.stalls == frames.count(frame => frame.geometry_stall > 0)
  expect time.painter.stalls == frames.count(frame => frame.painter_stall > 0)
  expect time.geometry.stall_cycles == frames.sum(frame => frame.geometry_stall)
  expect time.painter.stall_cycles == frames.sum(frame => frame.painter_stall)
}
