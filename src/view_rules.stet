// What a camera should see, in terms of what the caller gave, and not of what a view makes of it.
// Nothing here runs.

part of view

// The way from a camera to a corner, along the camera's own axes.
spec fn turned_to(camera: Camera, offset: Vector) -> SubunitVector {
  require offset.is_within(max_offset)

  Axes(camera.rotation).measure(offset)
}

// A corner is cut off just when it's too near or over 128 pixels off the screen. Any other lands on
// the nearest corner of a pixel, and is in view unless it's too far. For a sprite, `offset` leads
// to its position, and `layout` from there to the corner. For other models, `layout` is zero.
pub proof fn corners_are_seen_in_place(
  camera: Camera,
  width: Side,
  height: Side,
  buckets: BucketCount,
  offset: Vector,
  layout: Vector,
  depth_bias: i32,
) {
  require offset.is_within(max_offset), layout.is_within(1 << 20)

  spec view = View(camera, width, height, buckets)
  spec corner = view.transform(view.turn(offset).plus(layout.in_subunits()), depth_bias)
  spec seen = turned_to(camera, offset).plus(layout.in_subunits())
  spec is_kept = seen.z >= camera.near * subunits
    and seen.x.abs() * camera.focal_length <= (width / 2 + 128) * seen.z
    and seen.y.abs() * camera.focal_length <= (height / 2 + 128) * seen.z
  claim ((corner.outcode & needs_cutting) == 0) == is_kept
  claim (corner.outcode == 0) == (is_kept and seen.z < camera.far * subunits)
  claim if is_kept {
    is_nearest(corner.on_screen.x - width / 2, seen.x * camera.focal_length, seen.z)
      and is_nearest(height / 2 - corner.on_screen.y, seen.y * camera.focal_length, seen.z)
  }
}

// With the default screen and lens, rounding and snapping together move a corner that isn't cut off
// by at most two thirds of a pixel each way, however near it is.
pub proof fn near_corners_stay_in_place(
  camera: Camera,
  buckets: BucketCount,
  offset: Vector,
  depth_bias: i32,
) {
  require camera.focal_length == 256, offset.is_within(max_offset)

  spec view = View(camera, 320, 240, buckets)
  spec corner = view.transform(view.turn(offset), depth_bias)
  claim if (corner.outcode & needs_cutting) == 0 {
    (x, y, z) = Axes(camera.rotation).exact(offset)
    z > 0
      and 3 * ((corner.on_screen.x - 160) * z - 256 * x).abs() <= 2 * z
      and 3 * ((120 - corner.on_screen.y) * z - 256 * y).abs() <= 2 * z
  }

  (seen, (x, y, z)) = (view.turn(offset), Axes(camera.rotation).exact(offset))
  if (corner.outcode & needs_cutting) == 0 {
    rounding_adds_little(corner.on_screen.x - 160, (seen.x, seen.z), (x, z))
    rounding_adds_little(120 - corner.on_screen.y, (seen.y, seen.z), (y, z))
  }
}

// A triangle that has a pixel on the screen is left out just when it faces away.
pub proof fn only_backs_are_left_out(
  camera: Camera,
  width: Side,
  height: Side,
  buckets: BucketCount,
  corners: [Point; 3],
  face: Face,
  x: Int,
  y: Int,
) {
  require 0 <= x < width, 0 <= y < height, covers(corners, x, y)
  claim View(camera, width, height, buckets).can_see(corners, face)
    == (face.is_two_sided or doubled_area(corners) > 0)

  covered_is_inside(corners, x, y)
  covered_is_between_corners(corners, x, y)
}
