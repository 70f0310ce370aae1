// A face's depth picks its bucket, and the buckets are drawn from far to near.

import polycon { Model, Position, Settings, Vertex }
import ./helpers/colors { gray, green, red }
import ./helpers/frames { center }
import ./helpers/meshes { triangle, wedge }
import ./helpers/packets { corners_of, packets_of }
import ./helpers/small_console { card, small, small_frame }

test "a face becomes a packet, in the bucket for its mean depth" {
  leaning = [Vertex(0, 0, 0), Vertex(0, 100, 512), Vertex(100, 0, 0)]
  [packet] = packets_of(triangle(leaning, Position(0, 0, 512))) else panic("it has one face")
  expect corners_of(packet) == [(160, 120), (160, 95), (210, 120)]
  expect packet.bucket == 85 and packet.paint == :flat(gray)
}

test "the farthest face in view is in the last bucket" {
  expect packets_of(triangle(wedge, Position(0, 0, 8191))).map(packet => packet.bucket) == [1023]
}

test "each corner counts once toward a face's bucket, whether or not it's cut" {
  // A corner behind the camera counts as being at its near, 16.
  (nearest, bucket) = each((i16(400), (400 + 1000 + 4000) / 24), (-400, (16 + 1000 + 4000) / 24))
  var floor = [Vertex(0, 0, nearest), Vertex(-300, 0, 1000), Vertex(300, 0, 4000)]
  floor.rotate_left(each(0..3))
  packets = packets_of(triangle(floor, Position(0, -80, 0)))
  expect not packets.is_empty() and packets.all(packet => packet.bucket == bucket)
}

test "a nearer bucket covers a farther one, whichever is listed first" {
  expect center(small_frame([card(red, 199), card(green, 200)])) == red
  expect center(small_frame([card(green, 200), card(red, 199)])) == red
}

test "inside a bucket the later model is on top, even if it's farther" (first: Bool, second: Bool) {
  expect center(small_frame([card(red, 100, first), card(green, 199, second)])) == green
  expect center(small_frame([card(green, 199, first), card(red, 100, second)])) == red
}

test "a depth bias changes a model's bucket, but not its size or when it's dropped" {
  biased = Model { ..card(red, 100, is_optional: true), depth_bias: each(200, i32.max_value()) }
  models = [card(green, 200, is_optional: true), biased]
  expect center(small_frame(models)) == green and small_frame(models).picture.color_at(4, 2) == red
  expect small_frame(models, Settings { ..small, packets_per_buffer: 2 }).dropped == [0]
}
