// Which frame a pipeline should give back. Nothing here runs, and the claims on `Pipeline` use its
// words.

part of polycon

// The texture that the next frame to be submitted will have at this index, if there is one.
spec fn Pipeline.next_texture(self, index: Int) -> Texture? {
  @replacements.get(index) else @stage.textures.get(index)
}

// Whether this is the frame that's waiting, painted while the geometry unit is busy for this long.
spec fn PaintingStage.gives(
  self,
  painted: Frame?,
  settings: Settings,
  geometry_cycles: Int,
) -> Bool {
  waiting = @waiting else return painted is none
  frame = painted else return false
  frame.number == @frames_painted
    and frame.dropped == waiting.dropped
    and drops_rightly(waiting.submission, frame.dropped, settings)
    and frame.packets
      == kept_packets(waiting.submission.view, waiting.submission.models, frame.dropped)
    and frame.geometry_cycles == waiting.geometry_cycles
    and frame.painter_stall == waiting.painter_stall
    and frame.geometry_stall == max(frame.painter_cycles - geometry_cycles, 0)
    and (frame.picture.width, frame.picture.height) == (settings.width, settings.height)
    and every at, pixel in frame.picture.pixels {
      waiting.submission.shows(
        frame.dropped,
        @textures,
        at % settings.width,
        at / settings.width,
        pixel,
      )
    }
}

// Whether the painter's buffer has the frame that's waiting, just as it was submitted.
spec fn PaintingStage.has_its_frame(self, settings: Settings) -> Bool {
  waiting = @waiting else return true
  waiting.background == waiting.submission.background
    and drops_rightly(waiting.submission, waiting.dropped, settings)
    and has_kept_models(
      @buffer, waiting.submission.view, waiting.submission.models, waiting.dropped,
    )
}

spec fn drops_rightly(submission: Submission, dropped: [Size], settings: Settings) -> Bool {
  opaque
  are_the_farthest(submission.view.camera, submission.models, dropped)
    and are_just_enough(submission.view, submission.models, dropped, settings.packets_per_buffer)
}

spec fn view_of(settings: Settings, camera: Camera) -> View {
  View(camera, settings.width, settings.height, settings.buckets)
}
