import ./packet { Point }
import ./picture { Color }

// A packet that can be recognized by its label.
fn labeled(label: i16, bucket: u16 = 0) -> Packet {
  Packet { bucket, corners: [Point { x: label, y: 0 }; 3], paint: :flat(Color(0, 0, 0)) }
}

fn PacketBuffer.drawn_labels(edit self) -> List<i16> {
  @seal()
  @drawing_order().map(address => @packets[address].corners[0].x)
}

test "packets are drawn by bucket, then by model, whichever model was added first" {
  var buffer = PacketBuffer(8, 3)
  buffer.open(3)
  expect buffer.add(2, [labeled(20, bucket: 1), labeled(21, bucket: 2), labeled(22, bucket: 1)])
  expect buffer.add(0, [labeled(0, bucket: 0), labeled(1, bucket: 1)])
  expect buffer.drawn_labels() == [21, 1, 20, 22, 0]
}

test "a model that doesn't fit leaves nothing behind, and one that just fits is stored" {
  var buffer = PacketBuffer(3, 1)
  buffer.open(3)
  expect buffer.add(0, [labeled(1)])
  expect not buffer.add(1, [labeled(2), labeled(3), labeled(4)])
  expect buffer.add(2, [labeled(5), labeled(6)])
  expect buffer.drawn_labels() == [1, 5, 6]
}

test "a buffer that's used again draws only its new packets" {
  var buffer = PacketBuffer(2, 2)
  buffer.open(1)
  expect buffer.add(0, [labeled(1), labeled(2, bucket: 1)])
  expect buffer.drawn_labels() == [2, 1]

  var canvas = Canvas(1, 1, Color(0, 0, 0))
  buffer.paint(edit canvas, [])
  expect canvas.work.packets == 2

  buffer.open(2)
  expect buffer.add(1, [labeled(3)])
  expect buffer.drawn_labels() == [3]
}
