// Runs the geometry unit by itself, for tests that look at its corners or packets.

import polycon { Camera, Model }
import ../../src/geometry { GeometryUnit }
import ../../src/packet { Packet }

// Returns a unit with the default settings, which has just processed this model.
pub fn processed(model: Model, camera: Camera = Camera {}) -> GeometryUnit {
  var unit = GeometryUnit(camera, 320, 240, 1024)
  unit.process(model)
  unit
}

pub fn packets_of(model: Model, camera: Camera = Camera {}) -> List<Packet> {
  processed(model, camera).packets
}

pub fn corners_of(packet: Packet) -> List<(Int, Int)> {
  packet.corners.map(point => (Int(point.x), Int(point.y)))
}
