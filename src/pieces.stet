// The triangles that are left of a face that's cut. cut_face.stet has the whole route.

import ./coverage { covers, passes_left }
import ./frustum { max_corners }
import ./middle { middle_of }
import ./packet { Coordinates, PacketMapping, PacketPaint, Paint, Point, doubled_area }
import ./picture { Color }
import ./screen_corner { ScreenCorner }

part proofs/pieces

pub type Piece = [ScreenCorner; 3]

pub fn points_of(piece: Piece) -> [Point; 3] { map_corners(piece, corner => corner.point) }

// Splits an outline into triangles. If its paint warps, each way to do that gives another warp.
// Then they're joined to its middle, which moves gradually, since a choice among its corners has
// to leap from one to the next.
//
// There's a piece for each edge, and the caller has to discard those with no area. A fan from a
// corner has two, on the edges that meet there, and snapping can flatten any other.
pub fn split(outline: [ScreenCorner], does_warp: Bool) -> List<Piece> {
  proved require outline.size <= max_corners
  claim never panics
  claim result.size == outline.size
  claim fills(result, outline)

  // Snapping can dent the outline, and then a fan from the wrong hub folds over, onto itself or
  // the next face. A fold only adds area, so the smallest fan is the one to use.
  best = outline.min_by(corner => fan_area(corner, outline)) else return []
  if does_warp and outline.size > 3 {
    var pieces = fan(middle_of(outline), outline)
    unfold_pairs(edit pieces)

    // Only a sliver can be too thin to hold its own middle.
    if pieces.sum(piece => area(piece)) <= fan_area(best, outline) { return pieces }
  }

  fan(best, outline)
}

// Joins a hub to each edge of an outline.
fn fan(hub: ScreenCorner, outline: [ScreenCorner]) -> List<Piece> {
  claim result.size == outline.size
  claim fills(result, outline)

  var pieces = List<Piece>()
  for at in 0..outline.size {
    invariant pieces.size == at

    // Once the last spoke is the first again, only the outline bounds the fan.
    invariant every x: Int, y: Int { is_fan_so_far(pieces, hub.point, outline, x, y) }

    spec before = pieces
    pieces.push(fan_piece(hub, outline, at))
    prove every x: Int, y: Int { is_fan_so_far(pieces, hub.point, outline, x, y) } by {
      fan_grows(before, hub, outline, x, y)
    }
  }

  pieces
}

// Returns the area that `fan` would have. It's tried from every corner, so this builds no list.
fn fan_area(hub: ScreenCorner, outline: [ScreenCorner]) -> Int {
  proved require outline.size <= max_corners

  var total = 0
  for at in 0..outline.size { total += area(fan_piece(hub, outline, at)) }
  total
}

// Returns the piece of a fan on the edge that starts at this corner.
inline fn fan_piece(hub: ScreenCorner, outline: [ScreenCorner], at: Size) -> Piece {
  proved require at < outline.size

  [hub, outline[at], outline[(at + 1) % outline.size]]
}

// A very short edge can snap so that its piece of a fan folds over the next. Such a pair is split
// along its other diagonal. That only trims a sliver off the rim, so the warp stays as it was.
fn unfold_pairs(edit pieces: [Piece]) {
  proved require pieces.size > 1
  claim every x: Int, y: Int {
    is_oddly_covered(pieces, x, y) == is_oddly_covered(old pieces, x, y)
  }

  for at in 0..pieces.size {
    next = (at + 1) % pieces.size
    ([hub, a, b], [other_hub, other_b, c]) = (pieces[at], pieces[next])

    // Only two pieces that share a spoke have another diagonal. The last and the first may not,
    // since the first may already have been split away from the hub.
    if hub.point != other_hub.point or b.point != other_b.point { continue }
    if area([a, b, c]) + area([hub, a, c]) < area(pieces[at]) + area(pieces[next]) {
      spec before = pieces
      spec four = [hub.point, a.point, b.point, c.point]
      pieces[at] = [a, b, c]
      pieces[next] = [hub, a, c]
      prove every x: Int, y: Int {
        is_oddly_covered(pieces, x, y) == is_oddly_covered(before, x, y)
      } by {
        diagonals_are_alike(four[0], four[1], four[2], four[3], x, y)
      }
    }
  }
}

// This is doubled, and is never negative.
inline fn area(piece: Piece) -> Int { doubled_area(points_of(piece)).abs() }

// Whether the pieces leave no gap in an outline. Each pixel inside it is in an odd number of them,
// and any other is in an even number.
spec fn fills(pieces: [Piece], outline: [ScreenCorner]) -> Bool {
  every x: Int, y: Int {
    is_oddly_covered(pieces, x, y) == is_inside(outline, outline.size, x, y)
  }
}

spec fn is_oddly_covered(pieces: [Piece], x: Int, y: Int) -> Bool {
  pieces.count(piece => covers(points_of(piece), x, y)) % 2 == 1
}

// Whether an odd number of an outline's first few edges pass to the left of a pixel's center.
spec fn is_inside(outline: [ScreenCorner], edges: Int, x: Int, y: Int) -> Bool {
  if not (0 < edges <= outline.size) { return false }
  passes_left(outline[edges - 1].point, outline[edges % outline.size].point, x, y)
    != is_inside(outline, edges - 1, x, y)
}

pub fn paint_for_piece(whole: Paint, piece: Piece) -> PacketPaint {
  claim result.is_part_of(whole)

  match PacketPaint(whole) {
    :flat(color) => :flat(color)
    :smooth([a, b, c]) => :smooth(map_corners(piece, corner => Color {
      red: level_at(corner, [a.red, b.red, c.red]),
      green: level_at(corner, [a.green, b.green, c.green]),
      blue: level_at(corner, [a.blue, b.blue, c.blue]),
    }))
    :textured(mapping) => :textured(PacketMapping {
      ..mapping,
      u: coordinates_for_piece(mapping.u, piece),
      v: coordinates_for_piece(mapping.v, piece),
    })
  }
}

fn level_at(corner: ScreenCorner, levels: [u8; 3]) -> u8 {
  u8(corner.interpolate([levels[0], levels[1], levels[2]]))
}

fn coordinates_for_piece(whole: Coordinates, piece: Piece) -> Coordinates {
  claim every texel: Int {
    if result.has_texel(texel) { whole.has_texel(texel) }
  }

  Coordinates { ..whole, corners: map_corners(piece, corner => corner.interpolate(whole.corners)) }
}

inline fn map_corners<T: Plain>(piece: Piece, convert: fn(ScreenCorner) -> T) -> [T; 3] {
  [convert(piece[0]), convert(piece[1]), convert(piece[2])]
}
