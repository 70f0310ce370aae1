// One half of the packet memory, with its depth buckets.
//
// The geometry unit opens a buffer, adds models to it and seals it. From then on it belongs to the
// painter, and only painting it gives it back.

import ./ordering { OrderingTable }
import ./packet { Packet }
import ./painter { Canvas, pixel_after }
import ./texture { Texture }

// The addresses of one model's packets.
pub data Span { start: Size = 0, end: Size = 0 }

pub type PacketBuffer {
  pub readonly capacity: Size,
  pub readonly is_sealed: Bool = false,
  pub readonly packets: List<Packet> = [],
  pub readonly spans: List<Span> = [],  // There's one for each of the frame's models.
  pub readonly owners: ProofOnly<List<Size>> = proof_only([]),  // This is each packet's model.
  table: OrderingTable,
}
  claim @packets.size <= @capacity and @owners.size == @packets.size
  claim spans_match(@spans, @owners)
  claim every packet in @packets { packet.bucket < @table.heads.size }
  claim if @is_sealed { has_linked(@table, @packets, @owners, 0, 0) }
  claim every pub method {
    @capacity == old @capacity and @bucket_count() == (old self).bucket_count()
  }
  claim every pub method except [paint] {
    if old @is_sealed { identical(self, old self) }
  }

pub fn PacketBuffer.new(capacity: Size, bucket_count: Size) -> PacketBuffer {
  claim result.capacity == capacity and not result.is_sealed
  claim result.bucket_count() == bucket_count

  PacketBuffer { capacity, table: OrderingTable(bucket_count) }
}

// Starts a frame of this many models.
pub fn PacketBuffer.open(edit self, model_count: Size) {
  proved require not @is_sealed
  claim not @is_sealed and @packets.is_empty() and @spans.size == model_count

  @packets.clear()
  @owners = proof_only([])
  @spans.clear()
  @spans.grow_to(model_count, Span {})
}

// Stores all of a model's packets, or else none of them. Returns whether they fit.
pub fn PacketBuffer.add(edit self, model: Size, packets: [Packet]) -> Bool {
  require model < @spans.size
  proved require not @is_sealed and not @owners.has(model)
  proved require every packet in packets { packet.bucket < @bucket_count() }
  claim result == (old @packets.size + packets.size <= @capacity)
  claim not @is_sealed and @spans.size == old @spans.size
  claim if result {
    @packets == old @packets + packets and @owners == old @owners + List.filled(packets.size, model)
  } else {
    identical(self, old self)
  }

  claim every other in 0..@spans.size {
    @packets_of(other)
      == if result and other == model { packets } else { (old self).packets_of(other) }
  }

  if packets.size > @capacity - @packets.size { return false }
  @spans[model] = Span { start: @packets.size, end: @packets.size + packets.size }
  @packets.extend(packets)
  @owners = proof_only(@owners + List.filled(packets.size, model))
  true
}

// Links the packets into their buckets. This waits until the end, so that the order inside a bucket
// doesn't depend on the order in which models were added, which changes as the camera moves.
pub fn PacketBuffer.seal(edit self) {
  proved require not @is_sealed
  claim @is_sealed and @packets == old @packets and @owners == old @owners
  claim @spans == old @spans

  @table.clear()
  for model, span in reverse @spans {
    for address in reverse span.start..span.end {
      invariant has_linked(@table, @packets, @owners, model, address)

      @table.link(@packets[address].bucket, address)
    }
  }

  @is_sealed = true
}

// Returns every packet's address once: by bucket from far to near, then by model, then by address.
pub fn PacketBuffer.drawing_order(self) -> List<Size> {
  proved require @is_sealed
  claim every address in result { address < @packets.size }
  claim every address in 0..@packets.size { result.has(address) }
  claim every j in 0..result.size {
    every i in 0..j { @is_drawn_before(result[i], result[j]) }
  }

  @table.walk().map(at => @table.entries[at].address)
}

// Draws each packet, from back to front, and then frees the buffer for another frame.
pub fn PacketBuffer.paint(edit self, edit canvas: Canvas, textures: [Texture]) {
  proved require @is_sealed and @is_loaded(textures.size)
  claim not @is_sealed
  claim Canvas.draw.calls.size == (old self).drawing_order().size
  claim before Canvas.draw(_, packet, _) {
    packet == (old @packets)[(old self).drawing_order()[Canvas.draw.calls.size]]
  }

  claim canvas.width == old canvas.width and canvas.height == old canvas.height
  claim every at in 0..canvas.width * canvas.height {
    (x, y) = (at % canvas.width, at / canvas.width)
    (old self).shows(textures, x, y, (old canvas.pixels)[at], canvas.pixels[at])
  }

  order = @drawing_order()
  for drawn, address in order {
    invariant Canvas.draw.calls.size == drawn
    invariant canvas.width == old canvas.width and canvas.height == old canvas.height
    invariant every at in 0..canvas.width * canvas.height {
      (x, y) = (at % canvas.width, at / canvas.width)
      canvas.pixels[at]
        == overlaid(@packets, order[..drawn], textures, x, y, (old canvas.pixels)[at])
    }

    canvas.draw(@packets[address], textures)
  }

  prove @is_drawing_order(order)
  @is_sealed = false
}

// Whether a pixel is what comes of applying each packet once, in order, to what was there before.
pub spec fn PacketBuffer.shows(
  self,
  textures: [Texture],
  x: Int,
  y: Int,
  before: u16,
  pixel: u16,
) -> Bool {
  opaque
  any order: List<Size> {
    @is_drawing_order(order) and pixel == overlaid(@packets, order, textures, x, y, before)
  }
}

pub spec fn PacketBuffer.is_drawing_order(self, order: [Size]) -> Bool {
  (every address in order { address < @packets.size })
    and (every address in 0..@packets.size { order.has(address) })
    and every j in 0..order.size {
      every i in 0..j { @is_drawn_before(order[i], order[j]) }
    }
}

// A pixel after the packets at these addresses have been drawn over it.
pub spec fn overlaid(
  packets: [Packet],
  order: [Size],
  textures: [Texture],
  x: Int,
  y: Int,
  before: u16,
) -> u16 {
  last = order.last() else return before
  packet = packets.get(last) else return before
  back = overlaid(packets, order[..order.size - 1], textures, x, y, before)
  pixel_after(packet, textures, x, y, back)
}

pub spec fn PacketBuffer.bucket_count(self) -> Int { @table.heads.size }

pub spec fn PacketBuffer.is_loaded(self, texture_count: Int) -> Bool {
  every packet in @packets { packet.paint.is_loaded(texture_count) }
}

pub spec fn PacketBuffer.packets_of(self, model: Int) -> [Packet] {
  opaque
  span = @spans.get(model) else return []
  @packets[span.start..span.end]
}

pub spec fn PacketBuffer.is_drawn_before(self, a: Int, b: Int) -> Bool {
  @packets[a].bucket > @packets[b].bucket
    or (@packets[a].bucket == @packets[b].bucket and is_listed_before(@owners, a, @owners[b], b))
}

// Whether packet `a` is listed before this address of this model.
pub spec fn is_listed_before(owners: [Size], a: Int, model: Int, address: Int) -> Bool {
  owners[a] < model or (owners[a] == model and a < address)
}

// Whether each model's span has its own packets, and no others.
spec fn spans_match(spans: [Span], owners: [Size]) -> Bool {
  (every address, model in owners {
    model < spans.size and spans[model].start <= address < spans[model].end
  })
    and every model, span in spans {
      span.start <= span.end <= owners.size
        and every address in span.start..span.end { owners[address] == model }
    }
}

// Whether the table has just the packets from this address of this model onward, last one first.
spec fn has_linked(
  table: OrderingTable,
  packets: [Packet],
  owners: [Size],
  model: Int,
  from: Int,
) -> Bool {
  owners.size == packets.size
    and (every entry in table.entries {
      entry.address < packets.size
        and entry.bucket == packets[entry.address].bucket
        and not is_listed_before(owners, entry.address, model, from)
    })
    and (every j, entry in table.entries {
      every earlier in table.entries[..j] {
        is_listed_before(owners, entry.address, owners[earlier.address], earlier.address)
      }
    })
    and every address in 0..packets.size {
      is_listed_before(owners, address, model, from)
        or any entry in table.entries { entry.address == address }
    }
}
