import ./picture { Color }
import ./scene { Face, Mesh, Position, Vertex }

// A model that takes this many packets when it's ahead of the camera.
fn costing(packets: Size, z: i32, is_optional: Bool = true) -> Model {
  face = Face { corners: [0, 1, 2], paint: :flat(Color(9, 9, 9)) }
  mesh =
    Mesh([Vertex(-50, -50, 0), Vertex(0, 50, 0), Vertex(50, -50, 0)], List.filled(packets, face))
  Model { mesh, position: Position(0, 0, z), is_optional }
}

// Returns the models that were dropped, and the number of packets that were stored.
fn assembled(capacity: Size, models: [Model]) -> (List<Size>, Int) {
  var buffer = PacketBuffer(capacity, 16), unit = GeometryUnit(Camera {}, 320, 240, 16)
  dropped = assemble(edit buffer, edit unit, models)
  (dropped, buffer.packets.size)
}

test "the farthest models go first, and only as many as have to" {
  models = [costing(2, 500), costing(2, 900), costing(2, 300)]
  expect assembled(6, models) == ([], 6)
  expect assembled(5, models) == ([1], 4)
  expect assembled(3, models) == ([1, 0], 2)
  expect assembled(0, models) == ([1, 0, 2], 0)
}

test "a required model stays, however far away it is" {
  expect assembled(3, [costing(2, 100), costing(2, 4000, is_optional: false)]) == ([0], 2)
}

test "a small far model doesn't outlast a large near one" {
  expect assembled(3, [costing(4, 300), costing(1, 900)]) == ([1, 0], 0)
}

test "of two models at one distance, the later is dropped" {
  expect assembled(1, [costing(1, 300), costing(1, 300)]) == ([1], 1)
}

test "a model whose middle lies between whole units is dropped before a nearer one" {
  flat = costing(1, 300)
  thick = Model { ..flat, mesh: Mesh(flat.mesh.vertices() + [Vertex(0, 0, 1)], flat.mesh.faces()) }
  aside = Model { ..flat, position: Position(10, 0, 300) }

  // Their middles are 300.5 and 300.17 away.
  expect assembled(1, [thick, aside]) == ([0], 1)
}

test "a model behind the camera takes no room" {
  expect assembled(1, [costing(9, -200), costing(1, 300)]) == ([], 1)
}

test "a refusal says how much all of the required models need" {
  models = [3, 4, 1].map(packets => costing(packets, 300, is_optional: false))
  expect assembled(5, models) fails OutOfSpace { needed: 8, capacity: 5 }
}

type Few = Int where 0 <= it <= 5
data Item { packets: Few, distance: Few, is_optional: Bool }

test "it agrees with dropping the farthest, one at a time" (items: List<Item>, spare: u8) {
  capacity = items.filter(item => not item.is_optional).sum(item => item.packets) + spare % 32
  var kept = List.filled_by(items.size, index => index), dropped = List<Size>()
  while kept.sum(index => items[index].packets) > capacity {
    optional = kept.filter(index => items[index].is_optional)
    farthest = try optional.max_by(index => (items[index].distance, index))
    kept.retain(index => index != farthest)
    dropped.push(farthest)
  }

  models = items.map(item => costing(item.packets, i32(300 + item.distance), item.is_optional))
  expect assembled(capacity, models) == (dropped, kept.sum(index => items[index].packets))
}
