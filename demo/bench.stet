// Times the pipeline on the demo's valley, and then on far more than a console could draw.

import polycon { Model, Pipeline, Settings, full_turn }
import ./valley

fn measure(name: Str, settings: Settings, models: [Model], frames: Int) {
  var pipeline = Pipeline(settings, valley.textures()), packets = 0
  start = Clock.monotonic()
  for number in 0..frames {
    camera = valley.camera(number * full_turn / frames)
    if pipeline.submit(camera, models, valley.sky) is some(frame) { packets += frame.packets }
  }

  if pipeline.flush() is some(frame) { packets += frame.packets }
  micros = (Clock.monotonic() - start).micros() / frames
  Console.print("{name}: {packets / frames} packets and {micros} microseconds a frame")
}

fn main() {
  scenery = valley.scenery()
  measure("the valley", Settings {}, scenery, 4000)

  forest = scenery.filter(model => model.is_optional)
  crowd = scenery + List.filled_by(100_000, at => forest[at % forest.size])
  measure("a full buffer", Settings {}, crowd[..3500], 2000)

  largest = Settings { width: 4096, height: 4096, packets_per_buffer: 1 << 20, buckets: 1 << 16 }
  measure("100,000 models on the largest screen", largest, crowd, 4)
}
