part of pieces

// A fan so far is bounded by the edges that it has, and by its first and last spokes.
spec fn is_fan_so_far(
  pieces: [Piece],
  hub: Point,
  outline: [ScreenCorner],
  x: Int,
  y: Int,
) -> Bool {
  if pieces.is_empty() { return true }
  if pieces.size > outline.size { return false }
  first_spoke = passes_left(hub, outline[0].point, x, y)
  last_spoke = passes_left(hub, outline[pieces.size % outline.size].point, x, y)
  is_oddly_covered(pieces, x, y)
    == (is_inside(outline, pieces.size, x, y) != (first_spoke != last_spoke))
}

// The new piece shares a spoke with the one before it, so that spoke no longer bounds the fan.
proof fn fan_grows(pieces: [Piece], hub: ScreenCorner, outline: [ScreenCorner], x: Int, y: Int) {
  require pieces.size < outline.size, is_fan_so_far(pieces, hub.point, outline, x, y)

  spec piece = [hub, outline[pieces.size], outline[(pieces.size + 1) % outline.size]]
  claim is_fan_so_far(pieces + [piece], hub.point, outline, x, y)
}

// Either diagonal splits four corners into triangles with the same outline.
proof fn diagonals_are_alike(hub: Point, a: Point, b: Point, c: Point, x: Int, y: Int) {
  claim (covers([hub, a, b], x, y) != covers([hub, b, c], x, y))
    == (covers([a, b, c], x, y) != covers([hub, a, c], x, y))
}
