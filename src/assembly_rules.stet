// Which models a frame keeps. Nothing here runs, and the claims on `assemble` use its words.

part of assembly

pub spec fn required_packets(view: View, models: [Model]) -> Int {
  models.sum(model => if model.is_optional { 0 } else { packets_for(view, model).size })
}

pub spec fn kept_packets(view: View, models: [Model], dropped: [Size]) -> Int {
  opaque

  require models.size <= Size.max_items()

  kept_among(view, models, dropped, models.size)
}

// The same, among the first few models.
spec fn kept_among(view: View, models: [Model], dropped: [Size], count: Int) -> Int {
  require 0 <= count <= models.size <= Size.max_items()

  if count == 0 { return 0 }
  last = if dropped.has(count - 1) { 0 } else { packets_for(view, models[count - 1]).size }
  kept_among(view, models, dropped, count - 1) + last
}

// Whether these are the farthest of the optional models, from far to near.
pub spec fn are_the_farthest(camera: Camera, models: [Model], dropped: [Size]) -> Bool {
  (every gone in dropped { gone < models.size and models[gone].is_optional })
    and (every j in 0..dropped.size {
      every i in 0..j { is_farther(camera, models, dropped[i], dropped[j]) }
    })
    and every index, model in models {
      if model.is_optional and not dropped.has(index) {
        every gone in dropped { is_farther(camera, models, gone, index) }
      }
    }
}

// Of two models at one distance, the later in the list counts as farther.
spec fn is_farther(camera: Camera, models: [Model], a: Int, b: Int) -> Bool {
  require 0 <= a < models.size, 0 <= b < models.size

  (to_a, to_b) = (camera.farness(models[a]), camera.farness(models[b]))
  to_a > to_b or (to_a == to_b and a > b)
}

// Whether the rest fit, and wouldn't if the last of these were kept too.
pub spec fn are_just_enough(view: View, models: [Model], dropped: [Size], capacity: Int) -> Bool {
  require models.size <= Size.max_items()

  room = capacity - kept_packets(view, models, dropped)
  room >= 0
    and if dropped.last() is some(nearest) {
      nearest < models.size and packets_for(view, models[nearest]).size > room
    } else {
      true
    }
}

// Whether a buffer has all the packets of each model that's kept, and nothing else.
pub spec fn has_kept_models(
  buffer: PacketBuffer,
  view: View,
  models: [Model],
  dropped: [Size],
) -> Bool {
  buffer.spans.size == models.size
    and buffer.packets.size == kept_packets(view, models, dropped)
    and every index, model in models {
      buffer.packets_of(index) == if dropped.has(index) { [] } else { packets_for(view, model) }
    }
}

// Whether it has just the packets of the required models, among the first few.
spec fn has_required_models(buffer: PacketBuffer, view: View, models: [Model], count: Int) -> Bool {
  require 0 <= count <= models.size

  buffer.packets.size == required_packets(view, models[..count]) and every index, model in models {
    buffer.packets_of(index)
      == if index < count and not model.is_optional { packets_for(view, model) } else { [] }
  }
}

spec fn has_no_optional_model(buffer: PacketBuffer, models: [Model]) -> Bool {
  every owner in buffer.owners { owner < models.size and not models[owner].is_optional }
}

// Whether it can take these models' packets.
spec fn is_open_for(buffer: PacketBuffer, view: View, models: [Model]) -> Bool {
  not buffer.is_sealed
    and buffer.bucket_count() == view.bucket_count
    and buffer.spans.size == models.size
}

proof fn keeping_adds_packets(
  view: View,
  models: [Model],
  dropped: [Size],
  fewer: [Size],
  kept: Size,
) {
  require kept < models.size <= Size.max_items(), dropped == fewer + [kept], not fewer.has(kept)
  claim kept_packets(view, models, fewer)
    == kept_packets(view, models, dropped) + packets_for(view, models[kept]).size

  // The two sums differ only in that model's term.
  prove every count in 0..=models.size {
    kept_among(view, models, fewer, count)
      == kept_among(view, models, dropped, count)
        + if kept < count { packets_for(view, models[kept]).size } else { 0 }
  }
}

pub proof fn kept_models_are_loaded(
  buffer: PacketBuffer,
  view: View,
  models: [Model],
  dropped: [Size],
  texture_count: Int,
) {
  require has_kept_models(buffer, view, models, dropped)
  require every model in models { model.mesh.is_loaded(texture_count) }
  claim buffer.is_loaded(texture_count)

  prove every address, packet in buffer.packets { packet.paint.is_loaded(texture_count) } by {
    owner = buffer.owners[address]
    packets_are_loaded(view, models[owner], texture_count)
  }
}
