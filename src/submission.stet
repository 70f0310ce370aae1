// The picture that a caller's models should make, with no buffers or links. Nothing here runs.

import ./assembly { has_kept_models }
import ./buffer { PacketBuffer, overlaid }
import ./geometry { packets_for }
import ./packet { Packet }
import ./painter { pixel_after }
import ./picture { Color }
import ./scene { Model }
import ./texture { Texture }
import ./view { View }

part proofs/submission

// What was given to `submit`. The view has its camera.
pub data Submission { view: View, models: List<Model>, background: Color }

// Names one of a model's packets.
spec data Source { model: Int, packet: Int }

// Whether a pixel is what comes of applying each packet once, in order, to the background.
pub spec fn Submission.shows(
  self,
  dropped: [Size],
  textures: [Texture],
  x: Int,
  y: Int,
  pixel: u16,
) -> Bool {
  opaque

  claim if result { pixel < 1 << 15 }

  any order: List<Source> {
    @is_drawing_order(dropped, order) and pixel == @painted(dropped, order, textures, x, y)
  }
}

// Whether it has all the packets of the models that are kept, and no others. Since each is drawn
// strictly before the next, none is there twice.
spec fn Submission.is_drawing_order(self, dropped: [Size], order: [Source]) -> Bool {
  opaque
  (every source in order { @packet(dropped, source) is not none })
    and (every source: Source {
      if @packet(dropped, source) is not none { order.has(source) }
    })
    and every j in 0..order.size {
      every i in 0..j { @is_drawn_before(dropped, order[i], order[j]) }
    }
}

// A farther bucket comes first, then an earlier model, and then an earlier packet of that model.
spec fn Submission.is_drawn_before(self, dropped: [Size], a: Source, b: Source) -> Bool {
  opaque
  @packet(dropped, a) is some(first)
    and @packet(dropped, b) is some(second)
    and (-Int(first.bucket), a.model, a.packet) < (-Int(second.bucket), b.model, b.packet)
}

// A pixel of the background, after these packets have been drawn over it.
spec fn Submission.painted(
  self,
  dropped: [Size],
  order: [Source],
  textures: [Texture],
  x: Int,
  y: Int,
) -> u16 {
  claim result < 1 << 15

  last = order.last() else return @background.pixel()
  back = @painted(dropped, order[..order.size - 1], textures, x, y)
  packet = @packet(dropped, last) else return back
  pixel_after(packet, textures, x, y, back)
}

// The packet, if there is one and its model is kept.
spec fn Submission.packet(self, dropped: [Size], source: Source) -> Packet? {
  opaque
  packet = try packets_for(@view, try @models.get(source.model)).get(source.packet)
  if dropped.has(source.model) { none } else { packet }
}
