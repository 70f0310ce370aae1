// Fits a frame into one packet buffer, by dropping optional models.

import ./buffer { PacketBuffer }
import ./counts { count_up }
import ./geometry { GeometryUnit, packets_are_loaded, packets_for }
import ./scene { Camera, Model }
import ./view { View }

part assembly_rules

// The required models alone take more packets than a buffer holds.
pub data OutOfSpace { needed: Int, capacity: Size }

OutOfSpace is Shown {
  fn text(self) -> Text {
    "the required models need {@needed} packets, but a buffer holds {@capacity}"
  }
}

// Fills and seals a buffer, and returns the indexes of the models that it dropped, farthest first.
//
// It adds optional models from the nearest outward, and stops at the first that doesn't fit. That
// leaves the same ones as dropping the farthest until the rest fit, and never transforms the rest.
pub fn assemble(
  edit buffer: PacketBuffer,
  edit unit: GeometryUnit,
  camera: Camera,
  models: [Model],
) -> List<Size> fails OutOfSpace {
  spec view = old unit.view

  proved require not buffer.is_sealed and buffer.bucket_count() == view.bucket_count
  claim buffer.bucket_count() == view.bucket_count
  claim buffer.is_sealed == succeeds and buffer.capacity == old buffer.capacity

  // A model is either stored, or else it's optional, is reported and has no packet in the buffer.
  claim before PacketBuffer.open(_, _) { PacketBuffer.add never called }
  claim if succeeds {
    every index in 0..models.size {
      result.has(index) or PacketBuffer.add(model: index) returned true
    }
  }

  claim if succeeds {
    every index in result {
      index < models.size and models[index].is_optional and not buffer.owners.has(index)
    }
  }

  // No optional model stays while a nearer one goes.
  claim if succeeds {
    every index, model in models {
      if model.is_optional and not result.has(index) {
        every gone in result { camera.farness(model) <= camera.farness(models[gone]) }
      }
    }
  }

  // Nothing is dropped or refused while there's room.
  claim if succeeds and result.last() is some(nearest) {
    PacketBuffer.add(model: nearest) returned false
  }

  claim if fails {
    any PacketBuffer.add(_, index, _) returned fits {
      not fits and index < models.size and not models[index].is_optional
    }
  }

  claim if fails {
    every owner in buffer.owners { owner < models.size and not models[owner].is_optional }
  }

  // The models alone decide what's refused, what's dropped and what's stored.
  claim fails == (required_packets(view, models) > buffer.capacity)
  claim if fails OutOfSpace { needed, capacity } {
    needed == required_packets(view, models) and capacity == buffer.capacity
  }

  claim if succeeds { are_the_farthest(camera, models, result) }
  claim if succeeds { are_just_enough(view, models, result, buffer.capacity) }
  claim if succeeds { has_kept_models(buffer, view, models, result) }

  buffer.open(models.size)
  var needed = 0, all_fit = true
  for index, model in models {
    invariant if all_fit {
      every done in 0..index {
        models[done].is_optional or PacketBuffer.add(model: done) returned true
      }
    } else {
      any PacketBuffer.add(_, tried, _) returned fits {
        not fits and tried < models.size and not models[tried].is_optional
      }
    }

    invariant unit.view == view and buffer.spans.size == models.size
    invariant needed == required_packets(view, models[..index])
    invariant if all_fit { needed == buffer.packets.size } else { needed > buffer.capacity }
    invariant if all_fit {
      every other in 0..models.size {
        buffer.packets_of(other)
          == if other < index and not models[other].is_optional {
            packets_for(view, models[other])
          } else {
            []
          }
      }
    }

    if model.is_optional { continue }
    unit.process(model)
    count_up(edit needed, unit.packets.size)
    if not buffer.add(index, unit.packets) { all_fit = false }
  }

  if not all_fit { fail OutOfSpace { needed, capacity: buffer.capacity } }

  var waiting = farthest_first(camera, models)
  spec ranked = waiting

  // So far, just the required models are kept.
  prove every count in 0..=models.size {
    kept_among(view, models, waiting, count) == required_packets(view, models[..count])
  }

  while waiting.last() is some(nearest) {
    invariant waiting.size <= ranked.size and waiting == ranked[..waiting.size]
    invariant every index in waiting { not buffer.owners.has(index) }

    // A model only stops waiting once it has been stored.
    invariant every index in 0..models.size {
      waiting.has(index) or PacketBuffer.add(model: index) returned true
    }

    invariant unit.view == view and has_kept_models(buffer, view, models, waiting)
    decreases waiting.size

    unit.process(models[nearest])
    if not buffer.add(nearest, unit.packets) { break }
    proof keeping_adds_packets(view, models, waiting, waiting[..waiting.size - 1], nearest)
    _ = waiting.pop()
  }

  buffer.seal()
  waiting
}

data Rank { farness: i128, index: Size }

// Returns the indexes of the optional models. Of two at one distance, the later counts as farther.
fn farthest_first(camera: Camera, models: [Model]) -> List<Size> {
  claim every index in result { index < models.size and models[index].is_optional }
  claim every index, model in models {
    if model.is_optional { result.has(index) }
  }

  claim every j in 0..result.size {
    every i in 0..j {
      result[i] != result[j]
        and camera.farness(models[result[i]]) >= camera.farness(models[result[j]])
    }
  }

  claim are_the_farthest(camera, models, result)

  var ranks = List<Rank>()
  for index, model in models {
    invariant every rank in ranks {
      rank.index < index
        and models[rank.index].is_optional
        and rank.farness == camera.farness(models[rank.index])
    }

    invariant every done in 0..index {
      if models[done].is_optional {
        any rank in ranks { rank.index == done }
      }
    }

    invariant every j in 0..ranks.size {
      every i in 0..j { ranks[i].index != ranks[j].index }
    }

    if model.is_optional { ranks.push(Rank { farness: camera.farness(model), index }) }
  }

  ranks.sort_with((a, b) => (a.farness, a.index) > (b.farness, b.index))
  ranks.map(rank => rank.index)
}
