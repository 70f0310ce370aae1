// The second half of a pipeline. It holds a filled buffer until the next round, and then has the
// painter (painter.stet) draw it.

part of polycon

type PaintingStage {
  textures: List<Texture>,  // These are as they were when the last frame was accepted.
  buffer: PacketBuffer,
  waiting: WaitingFrame? = none,
  frames_painted: Int = 0,
}
  claim @buffer.is_sealed == (@waiting is not none)
  claim if @buffer.is_sealed { @buffer.is_loaded(@textures.size) }

// What's known of a frame that's waiting for the painter.
type WaitingFrame {
  submission: ProofOnly<Submission>,
  background: Color,
  dropped: List<Size>,
  geometry_cycles: Size,
  painter_stall: Size,
}

// What came of a round. The painter stalled after it had painted that frame, if there was one.
data Round { painted: Frame?, painter_stall: Size }

// Runs a round in which the geometry unit is busy for this long.
fn PaintingStage.run(
  edit self,
  edit time: Timeline,
  settings: Settings,
  geometry_cycles: Size,
) -> Round {
  proved require @has_its_frame(settings)
  claim (old self).gives(result.painted, settings, geometry_cycles)
  claim result.painter_stall == max(geometry_cycles - (result.painted?.painter_cycles else 0), 0)
  claim is_after_round(time, old time, geometry_cycles, result.painted?.painter_cycles else 0)

  waiting = @waiting.take() else return Round {
    painted: none,
    painter_stall: run_round(edit time, geometry_cycles, 0).painter,
  }

  var canvas = Canvas(settings.width, settings.height, waiting.background)
  packets = @buffer.packets.size
  @buffer.paint(edit canvas, @textures)
  prove every at in 0..settings.width * settings.height {
    waiting.submission.shows(
      waiting.dropped,
      @textures,
      at % settings.width,
      at / settings.width,
      canvas.pixels[at],
    )
  } by {
    buffer_shows_submission(
      old @buffer,
      waiting.submission,
      waiting.dropped,
      @textures,
      at % settings.width,
      at / settings.width,
      canvas.pixels[at],
    )
  }

  painter_cycles = painting_time(settings.costs, canvas.work, settings.buckets, settings.height)
  stalls = run_round(edit time, geometry_cycles, painter_cycles)

  frame = Frame {
    number: @frames_painted,
    picture: canvas.into_picture(),
    packets,
    dropped: waiting.dropped,
    geometry_cycles: waiting.geometry_cycles,
    painter_cycles,
    painter_stall: waiting.painter_stall,
    geometry_stall: stalls.geometry,
  }

  count_up(edit @frames_painted, 1)
  Round { painted: frame, painter_stall: stalls.painter }
}

// Moves each replacement into its place.
fn load_replacements(edit textures: [Texture], edit replacements: Map<Int, Texture>) {
  proved require every index, _ in replacements { 0 <= index < textures.size }
  claim replacements.is_empty()
  claim every index, texture in textures {
    identical(texture, (old replacements).get(index) else (old textures)[index])
  }

  for index, edit texture in replacements { swap(edit textures[index], edit texture) }

  replacements.clear()
}
