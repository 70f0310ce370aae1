// Colors for tests to paint with.

import polycon { Color }

pub const black = Color(0, 0, 0)
pub const red = Color(255, 0, 0)
pub const green = Color(0, 255, 0)
pub const blue = Color(0, 0, 255)
pub const white = Color(255, 255, 255)
pub const gray = Color(99, 99, 99)
pub const magenta = Color(255, 0, 255)

// Returns the color that has these five-bit channels.
pub fn levels(r: u8, g: u8, b: u8) -> Color { Color(r * 8, g * 8, b * 8) }
