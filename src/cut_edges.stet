// What cutting leaves of one edge. Nothing here runs, and the claims on `Frustum.cut` use its
// words.

part of frustum

pub type Edge = (ClipPoint, ClipPoint)

// What's left of an edge inside the planes, which depends only on its two ends.
pub spec fn Frustum.cut_edge(self, from: ClipPoint, to: ClipPoint) -> Edge? {
  @edge_after(plane_count, from, to)
}

// Faces that share an edge run along it in opposite directions, and are left with the same part.
pub proof fn neighbors_are_cut_alike(frustum: Frustum, a: ClipPoint, b: ClipPoint) {
  claim frustum.cut_edge(b, a) == reversed(frustum.cut_edge(a, b))

  cuts_ignore_direction(frustum, plane_count, a, b)
}

spec fn reversed(edge: Edge?) -> Edge? {
  (from, to) = try edge
  (to, from)
}

spec fn Frustum.edge_after(self, cuts: Int, from: ClipPoint, to: ClipPoint) -> Edge? {
  require 0 <= cuts <= plane_count

  if cuts == 0 { (from, to) } else { @cut_edge_by(cuts - 1, try @edge_after(cuts - 1, from, to)) }
}

spec fn Frustum.cut_edge_by(self, plane: Int, edge: Edge) -> Edge? {
  opaque

  require 0 <= plane < plane_count

  (from, to) = edge
  (from_margin, to_margin) = (@margins(from)[plane], @margins(to)[plane])
  if from_margin >= 0 and to_margin >= 0 { return edge }
  if from_margin <= 0 and to_margin <= 0 { return none }
  crossing = from.mixed(to, (to_margin.abs(), from_margin.abs()))
  if from_margin > 0 { (from, crossing) } else { (crossing, to) }
}

// An edge that was wholly cut away asks nothing of the polygon.
pub spec fn has_edge(polygon: [ClipCorner], edge: Edge?) -> Bool {
  edge is none or any at in 0..polygon.size { edge_at(polygon, at) == edge }
}

spec fn edge_at(polygon: [ClipCorner], at: Int) -> Edge {
  require 0 <= at < polygon.size

  (polygon[at].point, polygon[if at + 1 < polygon.size { at + 1 } else { 0 }].point)
}
