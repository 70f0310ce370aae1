fn blank(width: Int, height: Int, count: Size) -> Texture {
  Texture(width, height, List.filled(count, Color(0, 0, 0)))
}

test "a texture's sides are powers of two up to 256, and match its colors" {
  expect blank(256, 1, 256).pixels.size == 256
  expect blank(512, 1, 512) fails BadTexture { .. }
  expect blank(2, 3, 6) fails BadTexture { .. }
  expect blank(0, 0, 0) fails BadTexture { .. }
  expect blank(-2, -2, 4) fails BadTexture { .. }
  expect blank(2, 2, 5) fails BadTexture { width: 2, height: 2, colors: 5 }
}
