// A face shows only the texels that were mapped onto it.

import polycon {
  Camera, Color, Mapping, Mesh, Model, Paint, Position, Rotation, Settings, Texel, Texture, Vertex,
}
import ./quads { black, green, pixels_of, quad, render, tile }

const red = Color(255, 0, 0)

const square = [
  Vertex(-100, 100, 0),
  Vertex(100, 100, 0),
  Vertex(100, -100, 0),
  Vertex(-100, -100, 0),
]

fn mapped(corners: [Vertex; 4], from: Texel, to: Texel) -> Mesh {
  quad(corners, [
    Paint.textured(Mapping { texture: 0, corners: [from, Texel(to.u, from.v), to] }),
    Paint.textured(Mapping { texture: 0, corners: [from, to, Texel(from.u, to.v)] }),
  ])
}

// Maps a red and a green texel onto a square of 200 pixels, and expects stripes of equal width.
fn expect_stripes(from: Texel, to: Texel, stripes: [Color]) {
  model = Model { mesh: mapped(square, from, to), position: Position(0, 0, 256) }
  picture = render(Camera {}, [model], [Texture(2, 1, [red, green])]).picture
  for y in 20..220 {
    for x in 0..200 {
      expect picture.color_at(60 + x, y) == stripes[x * stripes.size / 200]
    }
  }
}

test "stretched texels are equally wide, mirrored or not" {
  expect_stripes(Texel(0, 0), Texel(2, 1), [red, green])
  expect_stripes(Texel(2, 0), Texel(0, 1), [green, red])
}

test "a texture repeats evenly" {
  expect_stripes(Texel(0, 0), Texel(4, 1), [red, green, red, green])
}

test "a mapping with no width shows the texel that starts there" {
  expect_stripes(Texel(1, 0), Texel(1, 1), [green])
}

// It's red, but for a green patch from (16, 16) to (24, 24).
fn sheet() -> Texture {
  Texture(64, 64, List.filled_by(64 * 64, at => if 16 <= at % 64 < 24 and 16 <= at / 64 < 24 {
    green
  } else {
    red
  }))
}

test "a patch of a sheet has no fringe, at any roll" {
  model = Model {
    mesh: mapped(square, Texel(16, 16), Texel(24, 24)),
    position: Position(0, 0, 300),
    rotation: Rotation { roll: 64 * each(0..64) },
  }

  frame = render(Camera {}, [model], [sheet()])
  flat = render(Camera {}, [Model { ..model, mesh: quad(square) }])
  expect pixels_of(frame, red) == 0
  expect pixels_of(frame, green) > 0 and frame.picture == flat.picture
}

test "the edge of a tile that's cut close to the camera shows its own patch" {
  camera = Camera { position: Position(110, 17, 0), rotation: Rotation { pitch: -1024 } }
  frame = render(camera, [Model { mesh: mapped(tile, Texel(16, 16), Texel(24, 24)) }], [sheet()])
  for y in 0..240 {
    for x in 0..320 {
      expect frame.picture.color_at(x, y) == if x <= 8 { green } else { black }
    }
  }
}
