const red = Color(255, 0, 0)
const blue = Color(0, 0, 255)
const red_over_blue = Picture { width: 1, height: 2, pixels: [red.pixel(), blue.pixel()] }

test "a color keeps the top five bits of each channel" (color: Color) {
  shown = Picture { width: 1, height: 1, pixels: [color.pixel()] }.color_at(0, 0)
  expect shown.red / 8 == color.red / 8
  expect shown.green / 8 == color.green / 8
  expect shown.blue / 8 == color.blue / 8
}

test "pixels are read from the top" {
  expect red_over_blue.color_at(0, 1) == blue
  expect red_over_blue.rgba() == [255, 0, 0, 255, 0, 0, 255, 255]
}

test "rgba has the color of each pixel, and is opaque" (color: Color) {
  picture = Picture { width: 1, height: 1, pixels: [color.pixel()] }
  shown = picture.color_at(0, 0)
  expect picture.rgba() == [shown.red, shown.green, shown.blue, 255]
}

test "a bmp file has padded rows, from the bottom" {
  file = red_over_blue.bmp()
  expect file.starts_with("BM") and file.le32(2) == 62 and file.le32(10) == 54
  expect file.le32(18) == 1 and file.le32(22) == 2 and file.le16(28) == 16
  expect file[54..] == [0x1f, 0, 0, 0, 0, 0x7c, 0, 0]
}
