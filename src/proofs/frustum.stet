part of frustum

proof fn weighted_sum_is_between(weights: [Int; 3], values: [u8; 3]) {
  require weights[0] >= 0, weights[1] >= 0, weights[2] >= 0

  spec whole = weights[0] + weights[1] + weights[2]
  spec total = weights[0] * values[0] + weights[1] * values[1] + weights[2] * values[2]
  spec low = min(values[0], min(values[1], values[2]))
  spec high = max(values[0], max(values[1], values[2]))

  require full_weight - 3 * plane_count <= whole <= full_weight

  claim low * (full_weight - 3 * plane_count) <= total <= high * full_weight

  prove every i in 0..3 {
    low * weights[i] <= values[i] * weights[i] <= high * weights[i]
  } by {
    mul_monotonic(low, values[i], weights[i])
    mul_monotonic(values[i], high, weights[i])
  }

  mul_monotonic(full_weight - 3 * plane_count, whole, low)
  mul_monotonic(whole, full_weight, high)
}

proof fn snaps_near_screen(x: Int, z: Int, reach: Int) {
  require z >= subunits, 0 <= reach <= 2048 + guard_band
  require x.abs() <= reach * z + plane_count * margin_error
  claim -2400 <= (x + z / 2).floor_div(z) <= 2400

  mul_monotonic(reach, 2048 + guard_band, z)
  prove -2300 * z <= x + z / 2 <= 2300 * z
}

proof fn quotient_is_mix(a: Int, b: Int, shares: (Int, Int)) {
  require are_shares(shares)

  spec mixed = (a * shares.0 + b * shares.1) / (shares.0 + shares.1)
  claim is_mix(mixed, a, b, shares)
  claim min(a, b) <= mixed <= max(a, b)

  prove is_mix(mixed, a, b, shares)
  scaling_keeps_order(a, b, shares.0)
  scaling_keeps_order(a, b, shares.1)
  scaling_keeps_order(mixed - 1, max(a, b), shares.0 + shares.1)
  scaling_keeps_order(mixed + 1, min(a, b), shares.0 + shares.1)
}

proof fn mixing_keeps_weight(a: Corner, b: Corner, shares: (Int, Int), cuts: Int) {
  require are_shares(shares), a.is_mixed(cuts), b.is_mixed(cuts)
  claim a.mixed(b, shares).is_mixed(cuts + 1)

  whole = shares.0 + shares.1
  mixed = a.mixed(b, shares)
  prove every i in 0..3 {
    mixed.weights[i] * whole
      <= a.weights[i] * shares.0 + b.weights[i] * shares.1
      < (mixed.weights[i] + 1) * whole
  }

  prove weight(mixed) * whole
    <= weight(a) * shares.0 + weight(b) * shares.1
    < (weight(mixed) + 3) * whole
  mul_monotonic(weight(a), full_weight, shares.0)
  mul_monotonic(weight(b), full_weight, shares.1)
  mul_monotonic(full_weight - 3 * cuts, weight(a), shares.0)
  mul_monotonic(full_weight - 3 * cuts, weight(b), shares.1)
  scaling_keeps_order(weight(mixed), full_weight, whole)
  scaling_keeps_order(weight(mixed) + 3, full_weight - 3 * cuts, whole)
}

spec fn weight(corner: Corner) -> Int { corner.weights[0] + corner.weights[1] + corner.weights[2] }

// A margin is linear, so a mix of two points has nearly that mix of their margins.
proof fn margin_mixes(
  frustum: Frustum,
  plane: Int,
  a: ClipPoint,
  b: ClipPoint,
  shares: (Int, Int),
  least: Int,
) {
  require 0 < plane < plane_count, are_shares(shares)
  require frustum.margins(a)[plane] * shares.0 + frustum.margins(b)[plane] * shares.1
    >= least * (shares.0 + shares.1)
  claim frustum.margins(a.mixed(b, shares))[plane] >= least - margin_error

  mixed = a.mixed(b, shares)
  (wide, high) = (frustum.half_width + guard_band, frustum.half_height + guard_band)
  depths = (mixed.z, a.z, b.z)
  if plane == 1 { sum_mixes(wide, depths, (mixed.x, a.x, b.x), shares, least) }
  if plane == 2 {
    sum_mixes(wide, depths, (-mixed.x, -a.x, -b.x), shares, least)
  }

  if plane == 3 { sum_mixes(high, depths, (mixed.y, a.y, b.y), shares, least) }
  if plane == 4 {
    sum_mixes(high, depths, (-mixed.y, -a.y, -b.y), shares, least)
  }
}

// Each triple has a mix, and then the two numbers that were mixed.
proof fn sum_mixes(
  reach: Int,
  z: (Int, Int, Int),
  x: (Int, Int, Int),
  shares: (Int, Int),
  least: Int,
) {
  spec whole = shares.0 + shares.1

  require 0 <= reach < margin_error, are_shares(shares)
  require is_mix(z.0, z.1, z.2, shares), is_mix(x.0, x.1, x.2, shares)
  require (reach * z.1 + x.1) * shares.0 + (reach * z.2 + x.2) * shares.1 >= least * whole

  claim reach * z.0 + x.0 >= least - margin_error

  mul_monotonic(z.1 * shares.0 + z.2 * shares.1, (z.0 + 1) * whole, reach)
  scaling_keeps_order(reach * (z.0 + 1) + x.0 + 1, least, whole)
}

// Where an edge crosses a plane, it's on that one, and still inside those before it.
proof fn crossing_is_cut(frustum: Frustum, plane: Int, a: ClipPoint, b: ClipPoint) {
  require 0 <= plane < plane_count, frustum.is_cut(a, plane), frustum.is_cut(b, plane)

  spec from = frustum.margins(a)[plane]
  spec to = frustum.margins(b)[plane]
  spec shares = (to.abs(), from.abs())

  require from < 0 < to or to < 0 < from

  claim are_shares(shares) and frustum.is_cut(a.mixed(b, shares), plane + 1)

  prove are_shares(shares)
  prove from * shares.0 + to * shares.1 == 0
  mixed = a.mixed(b, shares)
  if plane == 0 {
    scaling_keeps_order(mixed.z + 1, frustum.near, shares.0 + shares.1)
  } else {
    margin_mixes(frustum, plane, a, b, shares, 0)
  }

  prove every earlier in 1..plane {
    frustum.margins(mixed)[earlier] >= -(plane + 1) * margin_error
  } by {
    mul_monotonic(-plane * margin_error, frustum.margins(a)[earlier], shares.0)
    mul_monotonic(-plane * margin_error, frustum.margins(b)[earlier], shares.1)
    margin_mixes(frustum, earlier, a, b, shares, -plane * margin_error)
  }
}

proof fn cuts_ignore_direction(frustum: Frustum, cuts: Int, a: ClipPoint, b: ClipPoint) {
  require 0 <= cuts <= plane_count
  claim frustum.edge_after(cuts, b, a) == reversed(frustum.edge_after(cuts, a, b))

  if cuts > 0 {
    cuts_ignore_direction(frustum, cuts - 1, a, b)
    if frustum.edge_after(cuts - 1, a, b) is some((from, to)) {
      cut_ignores_direction(frustum, cuts - 1, from, to)
    }
  }
}

proof fn cut_ignores_direction(frustum: Frustum, plane: Int, a: ClipPoint, b: ClipPoint) {
  require 0 <= plane < plane_count
  claim frustum.cut_edge_by(plane, (b, a)) == reversed(frustum.cut_edge_by(plane, (a, b)))

  unfold frustum.cut_edge_by(plane, (b, a))
  unfold frustum.cut_edge_by(plane, (a, b))
}

// The corners that a cut has kept so far, with the next one if it's going to keep that too.
spec fn Frustum.continued(self, kept: [Corner], plane: Int, next: Corner) -> [Corner] {
  require 0 <= plane < plane_count

  if @margins(next.point)[plane] >= 0 { kept + [next] } else { kept }
}

spec fn has_step(path: [Corner], edge: Edge?) -> Bool {
  if edge is some(ends) {
    any at in 0..path.size { is_step(path, at, ends) }
  } else {
    true
  }
}

spec fn is_step(path: [Corner], at: Int, edge: Edge) -> Bool {
  0 <= at < path.size - 1 and (path[at].point, path[at + 1].point) == edge
}

proof fn longer_path_has_step(path: [Corner], longer: [Corner], edge: Edge?) {
  require path.is_prefix_of(longer), has_step(path, edge)
  claim has_step(longer, edge)
}

proof fn closed_path_has_edge(polygon: [Corner], path: [Corner], edge: Edge?) {
  require path == polygon or (polygon.size > 0 and path == polygon + [polygon[0]])
  require has_step(path, edge)
  claim has_edge(polygon, edge)

  if edge is some(ends) {
    prove every at in 0..path.size {
      if is_step(path, at, ends) { at < polygon.size and edge_at(polygon, at) == ends }
    }
  }
}
