part of submission

pub proof fn buffer_shows_submission(
  buffer: PacketBuffer,
  submission: Submission,
  dropped: [Size],
  textures: [Texture],
  x: Int,
  y: Int,
  pixel: u16,
) {
  require has_kept_models(buffer, submission.view, submission.models, dropped)
  require buffer.shows(textures, x, y, submission.background.pixel(), pixel)
  claim submission.shows(dropped, textures, x, y, pixel)

  prove every top, packet in buffer.packets {
    if buffer.is_on_top(top, x, y) {
      submission.covering(dropped, source_of(buffer, top), x, y) == packet
        and submission.is_on_top(dropped, source_of(buffer, top), packet, x, y)
    }
  }
}

spec fn source_of(buffer: PacketBuffer, address: Int) -> Source {
  require 0 <= address < buffer.packets.size

  model = buffer.owners[address]
  Source { model, packet: address - buffer.spans[model].start }
}
