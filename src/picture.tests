const red = Color(255, 0, 0)
const blue = Color(0, 0, 255)
const red_over_blue = Picture { width: 1, height: 2, pixels: [red.pixel(), blue.pixel()] }

test "a color keeps the top five bits of each channel" (color: Color) {
  shown = Picture { width: 1, height: 1, pixels: [color.pixel()] }.color_at(0, 0)
  expect shown.red / 8 == color.red / 8
  expect shown.green / 8 == color.green / 8
  expect shown.blue / 8 == color.blue / 8
}

test "pixels are read from the top" {
  expect red_over_blue.color_at(0, 1) == blue
  expect red_over_blue.rgba() == [255, 0, 0, 255, 0, 0, 255, 255]
}

test "rgba has the color of each pixel, and is opaque" (color: Color) {
  picture = Picture { width: 1, height: 1, pixels: [color.pixel()] }
  shown = picture.color_at(0, 0)
  expect picture.rgba() == [shown.red, shown.green, shown.blue, 255]
}

test "a bmp file has padded rows, from the bottom" {
  file = red_over_blue.bmp()
  expect file.starts_with("BM") and file.le32(2) == 62 and file.le32(10) == 54
  expect file.le32(18) == 1 and file.le32(22) == 2 and file.le16(28) == 16
  expect file[54..] == [0x1f, 0, 0, 0, 0, 0x7c, 0, 0]
}

test "every pixel is in its place in a bmp file and in rgba, at any width" {
  (width, height) = (each(1..=9), each(1..=3))
  pixels = List.filled_by(width * height, at => u16(1 + at * 1200))
  picture = Picture { width, height, pixels }
  (file, rgba) = (picture.bmp(), picture.rgba())

  row_size = (width + 1) / 2 * 4
  expect file.size == 54 + row_size * height and file.le32(2) == u32(file.size)
  expect file.le32(14) == 40 and file.le32(18) == u32(width) and file.le32(22) == u32(height)
  expect file.le16(26) == 1 and file.le32(30) == 0
  for at, pixel in pixels {
    (x, y) = (at % width, at / width)
    color = picture.color_at(x, y)
    expect color.pixel() == pixel and file.le16(file.size - (y + 1) * row_size + 2 * x) == pixel
    expect rgba[4 * at..4 * at + 4] == [color.red, color.green, color.blue, 255]
  }
}
