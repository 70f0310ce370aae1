// Counts of work and of cycles. Nothing limits how much a caller draws, so these are the only
// numbers in the package that can overflow.

pub fn count_is_full() -> never { panic("a count of cycles or of work is too large to hold") }

pub inline fn count_up(edit count: Int, more: Int) {
  count = count.checked_add(more) else count_is_full()
}

pub fn as_cycles(total: i128) -> Size { Size.of(total) else count_is_full() }
