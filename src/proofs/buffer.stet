part of buffer

// A pixel after the packets at these addresses have been drawn over it.
spec fn overlaid(
  packets: [Packet],
  order: [Size],
  textures: [Texture],
  x: Int,
  y: Int,
  before: u16,
) -> u16 {
  last = order.last() else return before
  if is_hit(packets, last, x, y) { return pixel_of(packets[last], textures, x, y) }
  overlaid(packets, order[..order.size - 1], textures, x, y, before)
}

spec fn is_hit(packets: [Packet], address: Size, x: Int, y: Int) -> Bool {
  address < packets.size and covers(packets[address].corners, x, y)
}

// The last place in `order` whose packet covers a pixel, or -1.
spec fn last_hit(packets: [Packet], order: [Size], x: Int, y: Int) -> Int {
  claim -1 <= result < order.size and (result == -1 or is_hit(packets, order[result], x, y))
  claim every later in result + 1..order.size { not is_hit(packets, order[later], x, y) }

  last = order.last() else return -1
  if is_hit(packets, last, x, y) { return order.size - 1 }
  last_hit(packets, order[..order.size - 1], x, y)
}

proof fn last_hit_wins(
  packets: [Packet],
  order: [Size],
  textures: [Texture],
  x: Int,
  y: Int,
  before: u16,
) {
  spec hit = last_hit(packets, order, x, y)
  claim overlaid(packets, order, textures, x, y, before)
    == if hit < 0 { before } else { pixel_of(packets[order[hit]], textures, x, y) }

  if order.size > 0 {
    last_hit_wins(packets, order[..order.size - 1], textures, x, y, before)
  }
}

proof fn last_is_on_top(
  buffer: PacketBuffer,
  order: [Size],
  textures: [Texture],
  x: Int,
  y: Int,
  before: u16,
) {
  require every address in order { address < buffer.packets.size }
  require every address in 0..buffer.packets.size { order.has(address) }
  require every j in 0..order.size {
    every i in 0..j { buffer.is_drawn_before(order[i], order[j]) }
  }

  spec pixel = overlaid(buffer.packets, order, textures, x, y, before)
  claim buffer.shows(textures, x, y, before, pixel)

  last_hit_wins(buffer.packets, order, textures, x, y, before)
  hit = last_hit(buffer.packets, order, x, y)
  prove if hit >= 0 { buffer.is_on_top(order[hit], x, y) }
}
