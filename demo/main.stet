// Flies around a valley, saves each frame as a .bmp file, and prints what each one cost.

import io
import polycon { Frame, Model, Pipeline, Position, Settings, Usage, full_turn }
import ./valley

const frame_count = 16

// The whole valley takes up to 560 packets, so with this many the farthest trees are dropped.
const tight_buffer = 500

fn fly(folder: Path, settings: Settings) {
  var pipeline = Pipeline(settings, valley.textures())
  var models = valley.scenery()
  gem = models.size
  models.push(Model { mesh: valley.gem(), position: Position(0, 360, 0) })
  models.push(valley.glow(models[gem].position))
  io.make_folders(folder)

  for yaw in 0..full_turn by full_turn / frame_count {
    models[gem].rotation.yaw -= 200

    // What comes back is the frame before this one.
    if pipeline.submit(valley.camera(yaw), models, valley.sky) is some(frame) {
      show(frame, folder)
    }
  }

  if pipeline.flush() is some(frame) { show(frame, folder) }
  print_usage("geometry unit", pipeline.timeline.geometry)
  print_usage("painter", pipeline.timeline.painter)
}

fn show(frame: Frame, folder: Path) {
  number = frame.number.zero_pad(2)
  io.save("{folder}/{number}.bmp", frame.picture.bmp())
  Console.print(
    "frame {number}: {frame.packets} packets, {frame.dropped.size} models dropped, "
      + "painter stalled {frame.painter_stall}, geometry stalled {frame.geometry_stall}"
  )
}

fn print_usage(unit: Str, usage: Usage) {
  Console.print(
    "{unit}: busy for {usage.busy_cycles} cycles, "
      + "and lost {usage.stall_cycles} in {usage.stalls.with_noun("stall", "stalls")}"
  )
}

fn main() -> u8 {
  match Env.args() {
    [folder] => fly("{folder}", Settings { packets_per_buffer: tight_buffer })
    [folder, packets] if packets.to_int() is some(count) and Size.of(count) is some(size) => {
      fly("{folder}", Settings { packets_per_buffer: size })
    }
    else => {
      Log.line("usage: demo FOLDER [PACKETS_PER_BUFFER]")
      return 2
    }
  }

  0
}
