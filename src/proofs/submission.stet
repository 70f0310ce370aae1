part of submission

pub proof fn buffer_shows_submission(
  buffer: PacketBuffer,
  submission: Submission,
  dropped: [Size],
  textures: [Texture],
  x: Int,
  y: Int,
  pixel: u16,
) {
  require has_kept_models(buffer, submission.view, submission.models, dropped)
  require buffer.shows(textures, x, y, submission.background.pixel(), pixel)
  claim submission.shows(dropped, textures, x, y, pixel)

  prove every source: Source {
    if submission.covering(dropped, source, x, y) is some(packet) {
      is_stored(buffer, source, packet) and covers(packet.corners, x, y)
    }
  }

  prove every top, packet in buffer.packets {
    if buffer.is_on_top(top, x, y) {
      submission.covering(dropped, source_of(buffer, top), x, y) == packet
        and submission.is_on_top(dropped, source_of(buffer, top), packet, x, y)
    }
  }
}

spec fn source_of(buffer: PacketBuffer, address: Int) -> Source {
  require 0 <= address < buffer.packets.size

  model = buffer.owners[address]
  Source { model, packet: address - buffer.spans[model].start }
}

spec fn is_stored(buffer: PacketBuffer, source: Source, packet: Packet) -> Bool {
  span = buffer.spans.get(source.model) else return false
  address = span.start + source.packet
  span.start <= address < span.end
    and buffer.packets[address] == packet
    and buffer.owners[address] == source.model
}
