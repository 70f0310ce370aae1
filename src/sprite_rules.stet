// How a sprite looks, whatever the camera. Nothing here runs.

part of geometry

// A sprite's origin is seen just as any other model's corner at that place is.
pub proof fn sprites_stand_at_their_positions(
  view: View,
  sprite: Model,
  model: Model,
  vertex: Vertex,
) {
  require sprite.is_sprite, not model.is_sprite, sprite.depth_bias == model.depth_bias
  require place_of(model, vertex) == sprite.position.vector()
  claim corner_of(view, sprite, Vertex(0, 0, 0)) == corner_of(view, model, vertex)
}

// If a rectangle of an unturned sprite isn't cut, its two halves cover an upright rectangle on the
// screen, and each pixel of it once.
pub proof fn sprites_are_upright(view: View, sprite: Model, vertices: [Vertex; 4], x: Int, y: Int) {
  require sprite.is_sprite, sprite.rotation == Rotation {}, is_along_x_and_y(vertices)
  require every vertex in vertices { corner_of(view, sprite, vertex).outcode & needs_cutting == 0 }

  spec a = corner_of(view, sprite, vertices[0]).on_screen
  spec b = corner_of(view, sprite, vertices[1]).on_screen
  spec c = corner_of(view, sprite, vertices[2]).on_screen
  spec d = corner_of(view, sprite, vertices[3]).on_screen
  claim Int(covers([a, b, c], x, y)) + Int(covers([a, c, d], x, y))
    == Int(is_in_rectangle(a, c, x, y))

  edge_stays_straight(view, sprite, vertices[0], vertices[1])
  edge_stays_straight(view, sprite, vertices[1], vertices[2])
  edge_stays_straight(view, sprite, vertices[2], vertices[3])
  edge_stays_straight(view, sprite, vertices[3], vertices[0])
  halves_fill_rectangle(a, b, c, d, x, y)
}

proof fn edge_stays_straight(view: View, sprite: Model, from: Vertex, to: Vertex) {
  require sprite.is_sprite, sprite.rotation == Rotation {}, from.z == to.z

  spec a = corner_of(view, sprite, from)
  spec b = corner_of(view, sprite, to)

  require a.outcode & needs_cutting == 0, b.outcode & needs_cutting == 0

  claim if from.x == to.x { a.on_screen.x == b.on_screen.x }
  claim if from.y == to.y { a.on_screen.y == b.on_screen.y }

  quarter_turns_are_exact(sprite.rotation, from.vector())
  quarter_turns_are_exact(sprite.rotation, to.vector())
}

// Whether they run around a rectangle whose sides are along x and y, either way.
spec fn is_along_x_and_y(vertices: [Vertex; 4]) -> Bool {
  [a, b, c, d] = vertices
  (a.z == b.z and b.z == c.z and c.z == d.z)
    and ((a.y == b.y and b.x == c.x and c.y == d.y and d.x == a.x)
      or (a.x == b.x and b.y == c.y and c.x == d.x and d.y == a.y))
}
