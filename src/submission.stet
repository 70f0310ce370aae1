// The picture that a caller's models should make, with no buffers or links. Nothing here runs.

import ./assembly { has_kept_models }
import ./buffer { PacketBuffer }
import ./coverage { covers }
import ./geometry { packets_for }
import ./packet { Packet }
import ./painter { pixel_of }
import ./picture { Color }
import ./scene { Model }
import ./texture { Texture }
import ./view { View }

part proofs/submission

// What was given to `submit`. The view has its camera.
pub data Submission { view: View, models: List<Model>, background: Color }

// Names one of a model's packets.
spec data Source { model: Int, packet: Int }

// Whether a pixel is that of the top packet that covers it, or if none does, the background.
pub spec fn Submission.shows(
  self,
  dropped: [Size],
  textures: [Texture],
  x: Int,
  y: Int,
  pixel: u16,
) -> Bool {
  opaque
  (pixel == @background.pixel()
      and every source: Source { @covering(dropped, source, x, y) is none })
    or any top: Source {
      @covering(dropped, top, x, y) is some(packet)
        and @is_on_top(dropped, top, packet, x, y)
        and pixel == pixel_of(packet, textures, x, y)
    }
}

// A nearer bucket is on top, then a later model, and then a later packet of that model.
spec fn Submission.is_on_top(
  self,
  dropped: [Size],
  top: Source,
  packet: Packet,
  x: Int,
  y: Int,
) -> Bool {
  opaque
  every other: Source {
    if @covering(dropped, other, x, y) is some(under) {
      (-Int(under.bucket), other.model, other.packet)
        <= (-Int(packet.bucket), top.model, top.packet)
    }
  }
}

// The packet, if there is one, its model is kept, and it covers this pixel.
spec fn Submission.covering(self, dropped: [Size], source: Source, x: Int, y: Int) -> Packet? {
  opaque
  packet = try packets_for(@view, try @models.get(source.model)).get(source.packet)
  if dropped.has(source.model) or not covers(packet.corners, x, y) { none } else { packet }
}
