part of frustum

proof fn snaps_near_screen(x: Int, z: Int, reach: Int) {
  require z >= subunits, 0 <= reach <= 2048 + guard_band
  require x.abs() <= reach * z + plane_count * margin_error
  claim -2400 <= (x + z / 2).floor_div(z) <= 2400
}

proof fn mixing_keeps_weight(a: ClipCorner, b: ClipCorner, shares: (Int, Int), cuts: Int) {
  require are_shares(shares), a.is_mixed(cuts), b.is_mixed(cuts)
  claim a.mixed(b, shares).is_mixed(cuts + 1)

  whole = shares.0 + shares.1
  mixed = a.mixed(b, shares)

  prove weight(mixed) * whole
    <= weight(a) * shares.0 + weight(b) * shares.1
    < (weight(mixed) + 3) * whole
}

spec fn weight(corner: ClipCorner) -> Int {
  corner.weights[0] + corner.weights[1] + corner.weights[2]
}

// A margin is linear, so a mix of two points has nearly that mix of their margins.
proof fn margin_mixes(
  frustum: Frustum,
  plane: Int,
  a: ClipPoint,
  b: ClipPoint,
  shares: (Int, Int),
  least: Int,
) {
  require 0 < plane < plane_count, are_shares(shares)
  require frustum.margins(a)[plane] * shares.0 + frustum.margins(b)[plane] * shares.1
    >= least * (shares.0 + shares.1)
  claim frustum.margins(a.mixed(b, shares))[plane] >= least - margin_error

  mixed = a.mixed(b, shares)
  (wide, high) = (frustum.half_width + guard_band, frustum.half_height + guard_band)
  depths = (mixed.z, a.z, b.z)
  if plane == 1 { sum_mixes(wide, depths, (mixed.x, a.x, b.x), shares, least) }
  if plane == 2 {
    sum_mixes(wide, depths, (-mixed.x, -a.x, -b.x), shares, least)
  }

  if plane == 3 { sum_mixes(high, depths, (mixed.y, a.y, b.y), shares, least) }
  if plane == 4 {
    sum_mixes(high, depths, (-mixed.y, -a.y, -b.y), shares, least)
  }
}

// Each triple has a mix, and then the two numbers that were mixed.
proof fn sum_mixes(
  reach: Int,
  z: (Int, Int, Int),
  x: (Int, Int, Int),
  shares: (Int, Int),
  least: Int,
) {
  spec whole = shares.0 + shares.1

  require 0 <= reach < margin_error, are_shares(shares)
  require is_mix(z.0, z.1, z.2, shares), is_mix(x.0, x.1, x.2, shares)
  require (reach * z.1 + x.1) * shares.0 + (reach * z.2 + x.2) * shares.1 >= least * whole

  claim reach * z.0 + x.0 >= least - margin_error
}

// Where an edge crosses a plane, it's on that one, and still inside those before it.
proof fn crossing_is_cut(frustum: Frustum, plane: Int, a: ClipPoint, b: ClipPoint) {
  require 0 <= plane < plane_count, frustum.is_cut(a, plane), frustum.is_cut(b, plane)

  spec from = frustum.margins(a)[plane]
  spec to = frustum.margins(b)[plane]
  spec shares = (to.abs(), from.abs())

  require from < 0 < to or to < 0 < from

  claim are_shares(shares) and frustum.is_cut(a.mixed(b, shares), plane + 1)

  mixed = a.mixed(b, shares)
  if plane > 0 { margin_mixes(frustum, plane, a, b, shares, 0) }

  prove every earlier in 1..plane {
    frustum.margins(mixed)[earlier] >= -(plane + 1) * margin_error
  } by {
    mul_monotonic(-plane * margin_error, frustum.margins(a)[earlier], shares.0)
    mul_monotonic(-plane * margin_error, frustum.margins(b)[earlier], shares.1)
    margin_mixes(frustum, earlier, a, b, shares, -plane * margin_error)
  }
}

proof fn cuts_ignore_direction(frustum: Frustum, cuts: Int, a: ClipPoint, b: ClipPoint) {
  require 0 <= cuts <= plane_count
  claim frustum.edge_after(cuts, b, a) == reversed(frustum.edge_after(cuts, a, b))

  if cuts > 0 {
    cuts_ignore_direction(frustum, cuts - 1, a, b)
    if frustum.edge_after(cuts - 1, a, b) is some((from, to)) {
      cut_ignores_direction(frustum, cuts - 1, from, to)
    }
  }
}

proof fn cut_ignores_direction(frustum: Frustum, plane: Int, a: ClipPoint, b: ClipPoint) {
  require 0 <= plane < plane_count
  claim frustum.cut_edge_by(plane, (b, a)) == reversed(frustum.cut_edge_by(plane, (a, b)))

  // Both are the same sums, with their terms in the other order.
  unfold frustum.cut_edge_by(plane, (b, a))
  unfold frustum.cut_edge_by(plane, (a, b))
}

// The corners that a cut has kept so far, with the next one if it's going to keep that too.
spec fn Frustum.continued(self, kept: [ClipCorner], plane: Int, next: ClipCorner) -> [ClipCorner] {
  require 0 <= plane < plane_count

  if @margins(next.point)[plane] >= 0 { kept + [next] } else { kept }
}

spec fn has_step(path: [ClipCorner], edge: Edge?) -> Bool {
  if edge is some(ends) {
    any at in 0..path.size { is_step(path, at, ends) }
  } else {
    true
  }
}

spec fn is_step(path: [ClipCorner], at: Int, edge: Edge) -> Bool {
  0 <= at < path.size - 1 and (path[at].point, path[at + 1].point) == edge
}

proof fn edge_follows_cut(
  frustum: Frustum,
  plane: Int,
  before: [ClipCorner],
  after: [ClipCorner],
  a: ClipPoint,
  b: ClipPoint,
) {
  require 0 <= plane < plane_count, has_edge(before, frustum.edge_after(plane, a, b))
  require (after == before and every corner in before { frustum.margins(corner.point)[plane] >= 0 })
    or every at in 0..before.size {
      has_edge(after, frustum.cut_edge_by(plane, edge_at(before, at)))
    }

  claim has_edge(after, frustum.edge_after(plane + 1, a, b))
}
