// Angles, and their sines in fixed point.
//
// A sine has two precisions. A model's matrix (matrix.stet) uses the coarse one, and rounds each
// corner to whole units. The camera's axes (axes.stet) use the fine one, and keep a corner's
// fraction, since close to the camera one unit is many pixels.

import math { tau }

// The number of angle steps in a circle.
pub const full_turn = 4096
pub const half_turn = full_turn / 2
pub const quarter_turn = full_turn / 4

// Angles in 4096ths of a turn, which wrap around. For something that faces along z, a positive roll
// lowers its right side, then pitch raises its nose, and then yaw turns it to the right.
pub data Rotation { yaw: Int = 0, pitch: Int = 0, roll: Int = 0 }

// These are the number 1.0 in each precision.
pub const coarse_bits = 12
pub const coarse_one = 1 << coarse_bits
pub const fine_one = 1 << 24

pub type Coarse = i16 where -coarse_one <= it <= coarse_one
pub type Fine = i32 where -fine_one <= it <= fine_one

// Each is rounded from the true sine, and not from the other.
pub data Sine { coarse: Coarse, fine: Fine }

// These are worked out at build time, so no float is used at run time. They're kept apart because
// every model reads the coarse one, which then takes a third as much of the cache.
const coarse_sines: List<Coarse> =
  List.filled_by(full_turn, at => i16(rounded_sine(at, coarse_one)))

const fine_sines: List<Fine> = List.filled_by(full_turn, at => i32(rounded_sine(at, fine_one)))

fn rounded_sine(angle: Int, one: u32) -> Int {
  exact = (F64(angle) * tau / F64(full_turn)).sin() * F64(one)
  exact.round().to_int(-Int(one), one) else panic("a sine is from -1 to 1")
}

pub fn sine(angle: Int) -> Sine {
  wrapped = angle.floor_mod(full_turn)
  Sine { coarse: coarse_sines[wrapped], fine: fine_sines[wrapped] }
}

pub fn cosine(angle: Int) -> Sine { sine(angle.floor_mod(full_turn) + quarter_turn) }

// Turns the first axis toward the second, by whole quarter turns.
pub spec fn turned(a: Int, b: Int, angle: Int) -> (Int, Int) {
  match quarters(angle) {
    0 => (a, b)
    1 => (-b, a)
    2 => (-a, -b)
    else => (b, -a)
  }
}

spec fn quarters(angle: Int) -> Int { angle.floor_mod(full_turn) / quarter_turn }

const has_exact_quarters: Bool = coarse_sines[0] == 0
  and coarse_sines[quarter_turn] == coarse_one
  and coarse_sines[2 * quarter_turn] == 0
  and coarse_sines[3 * quarter_turn] == -coarse_one

pub proof fn quarter_sines(angle: Int) {
  require angle % quarter_turn == 0
  claim (Int(cosine(angle).coarse), Int(sine(angle).coarse)) == turned(coarse_one, 0, angle)

  prove has_exact_quarters
}
