import system { FakeDisk, FakeStdout }

with Fs, Disk, FileInfo, FileControl = FakeDisk.new()

test "the demo saves every frame, and reports on each" {
  var stdout = FakeStdout.new()
  with Console = edit stdout { fly("frames", Settings { width: 32, height: 24 }) }
  lines = stdout.out.utf8_lossy().lines()
  expect lines.size == frame_count + 2 and lines[15].starts_with("frame 15: ")
  expect io.list_names("frames").size == frame_count
  expect io.read("frames/15.bmp").size == 54 + 32 * 24 * 2
  expect io.read("frames/15.bmp") != io.read("frames/00.bmp")
}

test "with its tight buffer, every frame fits and drops some trees" {
  var stdout = FakeStdout.new()
  with Console = edit stdout { fly("frames", Settings { packets_per_buffer: tight_buffer }) }
  expect not stdout.out.utf8_lossy().contains(" 0 models dropped")
}
