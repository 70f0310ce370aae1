// Fits a frame into one packet buffer, by dropping optional models.

import ./buffer { PacketBuffer }
import ./counts { count_up }
import ./geometry { GeometryUnit, packets_are_loaded, packets_for }
import ./scene { Camera, Model }
import ./view { View }

part assembly_rules

// The required models alone take more packets than a buffer holds.
pub data OutOfSpace { needed: Int, capacity: Size }

OutOfSpace is Shown {
  fn text(self) -> Text {
    "the required models need {@needed} packets, but a buffer holds {@capacity}"
  }
}

// Fills and seals a buffer, and returns the indexes of the models that it dropped, farthest first.
pub fn assemble(edit buffer: PacketBuffer, edit unit: GeometryUnit, models: [Model]) -> List<Size>
    fails OutOfSpace {
  spec view = old unit.view

  proved require not buffer.is_sealed and buffer.bucket_count() == view.bucket_count
  claim buffer.bucket_count() == view.bucket_count
  claim buffer.is_sealed == succeeds and buffer.capacity == old buffer.capacity

  // The models alone decide what's refused, what's dropped and what's stored.
  claim fails == (required_packets(view, models) > buffer.capacity)
  claim if fails OutOfSpace { needed, capacity } {
    needed == required_packets(view, models) and capacity == buffer.capacity
  }

  claim if fails { has_no_optional_model(buffer, models) }
  claim if succeeds { are_the_farthest(view.camera, models, result) }
  claim if succeeds { are_just_enough(view, models, result, buffer.capacity) }
  claim if succeeds { has_kept_models(buffer, view, models, result) }

  buffer.open(models.size)
  needed = add_required(edit buffer, edit unit, models)
  if needed > buffer.capacity { fail OutOfSpace { needed, capacity: buffer.capacity } }

  dropped = add_optional(edit buffer, edit unit, models)
  buffer.seal()
  dropped
}

// Adds each required model that fits, and returns how many packets they all take.
fn add_required(edit buffer: PacketBuffer, edit unit: GeometryUnit, models: [Model]) -> Int {
  proved require is_open_for(buffer, unit.view, models) and buffer.packets.is_empty()
  claim unit.view == old unit.view and is_open_for(buffer, unit.view, models)
  claim result == required_packets(unit.view, models) and has_no_optional_model(buffer, models)
  claim if result <= buffer.capacity { has_required_models(buffer, unit.view, models, models.size) }

  var needed = 0
  for index, model in models {
    invariant needed == required_packets(unit.view, models[..index])

    // No `add` fails until the total is too large, so its answer isn't needed.
    invariant if needed <= buffer.capacity { has_required_models(buffer, unit.view, models, index) }

    if model.is_optional { continue }
    unit.process(model)
    count_up(edit needed, unit.packets.size)
    _ = buffer.add(index, unit.packets)
  }

  needed
}

// Adds optional models from the nearest outward, and returns the rest once one doesn't fit. That
// leaves the same ones as dropping the farthest until the others fit, and transforms fewer.
fn add_optional(edit buffer: PacketBuffer, edit unit: GeometryUnit, models: [Model]) -> List<Size> {
  spec view = old unit.view

  proved require is_open_for(buffer, view, models) and has_no_optional_model(buffer, models)
  proved require has_required_models(buffer, view, models, models.size)
  claim is_open_for(buffer, view, models) and has_kept_models(buffer, view, models, result)
  claim are_the_farthest(view.camera, models, result)
  claim are_just_enough(view, models, result, buffer.capacity)

  var left_out = farthest_first(unit.view.camera, models)
  spec ranked = left_out

  // So far, just the required models are kept.
  prove every count in 0..=models.size {
    kept_among(view, models, left_out, count) == required_packets(view, models[..count])
  }

  while left_out.last() is some(nearest) {
    invariant left_out.size <= ranked.size and left_out == ranked[..left_out.size]
    invariant unit.view == view and has_kept_models(buffer, view, models, left_out)
    decreases left_out.size

    unit.process(models[nearest])
    if not buffer.add(nearest, unit.packets) { break }
    proof keeping_adds_packets(view, models, left_out, left_out[..left_out.size - 1], nearest)
    _ = left_out.pop()
  }

  left_out
}

data Rank { farness: i128, index: Size }

// Returns the indexes of the optional models. Of two at one distance, the later counts as farther.
fn farthest_first(camera: Camera, models: [Model]) -> List<Size> {
  claim every index, model in models {
    if model.is_optional { result.has(index) }
  }

  claim are_the_farthest(camera, models, result)

  var ranks = List<Rank>()
  for index, model in models {
    invariant every rank in ranks {
      rank.index < index
        and models[rank.index].is_optional
        and rank.farness == camera.farness(models[rank.index])
    }

    invariant every done in 0..index {
      if models[done].is_optional {
        any rank in ranks { rank.index == done }
      }
    }

    invariant every j in 0..ranks.size {
      every i in 0..j { ranks[i].index != ranks[j].index }
    }

    if model.is_optional { ranks.push(Rank { farness: camera.farness(model), index }) }
  }

  ranks.sort_with((a, b) => (a.farness, a.index) > (b.farness, b.index))
  ranks.map(rank => rank.index)
}
