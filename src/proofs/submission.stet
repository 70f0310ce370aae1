part of submission

pub proof fn buffer_shows_submission(
  buffer: PacketBuffer,
  submission: Submission,
  dropped: [Size],
  textures: [Texture],
  x: Int,
  y: Int,
  pixel: u16,
) {
  require has_kept_models(buffer, submission.view, submission.models, dropped)
  require buffer.shows(textures, x, y, submission.background.pixel(), pixel)
  claim submission.shows(dropped, textures, x, y, pixel)

  prove every order: List<Size> {
    if buffer.is_drawing_order(order)
        and pixel
          == overlaid(buffer.packets, order, textures, x, y, submission.background.pixel()) {
      submission.shows(dropped, textures, x, y, pixel)
    }
  } by {
    sources = order.map(address => source_of(buffer, address))
    orders_match(buffer, submission, dropped, order, sources)
    pixels_match(buffer.packets, submission, dropped, order, sources, textures, x, y)
  }
}

proof fn orders_match(
  buffer: PacketBuffer,
  submission: Submission,
  dropped: [Size],
  order: [Size],
  sources: [Source],
) {
  require has_kept_models(buffer, submission.view, submission.models, dropped)
  require buffer.is_drawing_order(order),
    sources == order.map(address => source_of(buffer, address))
  claim submission.is_drawing_order(dropped, sources)

  prove every source: Source {
    if submission.packet(dropped, source) is not none { sources.has(source) }
  } by {
    address = buffer.spans[source.model].start + source.packet
    prove order.has(address) and source_of(buffer, address) == source
  }
}

proof fn pixels_match(
  packets: [Packet],
  submission: Submission,
  dropped: [Size],
  order: [Size],
  sources: [Source],
  textures: [Texture],
  x: Int,
  y: Int,
) {
  require sources.size == order.size
  require every at, address in order {
    address < packets.size and submission.packet(dropped, sources[at]) == packets[address]
  }

  claim overlaid(packets, order, textures, x, y, submission.background.pixel())
    == submission.painted(dropped, sources, textures, x, y)

  if order.size > 0 {
    end = order.size - 1
    pixels_match(packets, submission, dropped, order[..end], sources[..end], textures, x, y)
  }
}

spec fn source_of(buffer: PacketBuffer, address: Int) -> Source {
  model = buffer.owners.get(address) else return Source { model: -1, packet: 0 }
  Source { model, packet: address - buffer.spans[model].start }
}
