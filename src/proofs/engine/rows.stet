// Why the hash table in rows.stet finds every row that it was given. None of this runs.
part of rows

// The cells are the rows, end to end.
pub spec fn is_flattened(cells: [u32], rows: [[u32]], width: Int) -> Bool {
  opaque
  width >= 0 and cells.size == rows.size * width and every at in 0..rows.size {
    0 <= at * width <= (at + 1) * width <= cells.size
      and rows[at] == cells[at * width..(at + 1) * width]
  }
}

pub proof fn row_is_appended(cells: [u32], rows: [[u32]], width: Int, row: [u32]) {
  require is_flattened(cells, rows, width), row.size == width
  claim is_flattened(cells + row, rows + [row], width)
}

spec fn is_power_of_two(size: Int) -> Bool { 0 < size <= 1 << 56 and (size & (size - 1)) == 0 }

// The slot where the search for a row begins.
spec fn home(row: [u32], slot_count: Int) -> Int {
  if row.size <= 1 << 48 and is_power_of_two(slot_count) { hash(row) & (slot_count - 1) } else { 0 }
}

// A search that goes from `first` to `last`, perhaps around the end, passes over `at`.
spec fn is_between(first: Int, at: Int, last: Int) -> Bool {
  if first <= last { first <= at < last } else { first <= at or at < last }
}

// No free slot stops a search between `first` and `last`.
spec fn is_unbroken(slots: [u32], first: Int, last: Int) -> Bool {
  every at in 0..slots.size {
    if is_between(first, at, last) { slots[at] != 0 }
  }
}

spec fn is_placed(slots: [u32], row: [u32], position: Int) -> Bool {
  any at in 0..slots.size {
    slots[at] == position + 1 and is_unbroken(slots, home(row, slots.size), at)
  }
}

// Each row has a slot that a search for it gets to, and the other slots are free.
spec fn are_placed(slots: [u32], rows: [[u32]]) -> Bool {
  slots.count(slot => slot != 0) == rows.size
    and (every slot in slots { slot <= rows.size })
    and every position, row in rows { is_placed(slots, row, position) }
}

proof fn next_slot(slot: Int, size: Int) {
  require is_power_of_two(size), 0 <= slot < size
  claim ((slot + 1) & (size - 1)) == if slot + 1 == size { 0 } else { slot + 1 }
}

proof fn has_free_slot(slots: [u32], rows: [[u32]]) {
  require are_placed(slots, rows), rows.size < slots.size
  claim slots.has(0)
}

proof fn filling_keeps_rows(slots: [u32], rows: [[u32]], row: [u32], slot: Int, value: u32) {
  require are_placed(slots, rows), 0 <= slot < slots.size, slots[slot] == 0, value == rows.size + 1
  require is_unbroken(slots, home(row, slots.size), slot)
  claim are_placed(slots.with_item_at(slot, value), rows + [row])
}

spec fn Gap.filled_by(self, value: u32) -> [u32] {
  if @column < @row.size { @row.with_item_at(@column, value) } else { @row }
}

spec fn Fillers.has(self, gap: Gap, value: u32) -> Bool {
  value < @bits.size and @by_gap.get(gap) is some(known) and known.has(@bits[value])
}

// No two values share a bit, and no gap has a bit that's still to be given out.
spec fn Fillers.have_own_bits(self) -> Bool {
  (every value, bit in @bits {
    bit <= @last_bit
      and every other in 0..@bits.size { bit == 0 or other == value or @bits[other] != bit }
  })
    and every _, known in @by_gap {
      every bit: Size {
        if known.has(bit) { 1 <= bit <= @last_bit }
      }
    }
}

spec fn Fillers.are_in(self, rows: [[u32]]) -> Bool {
  opaque
  every gap: Gap {
    every value: u32 {
      if @has(gap, value) { rows.has(gap.filled_by(value)) }
    }
  }
}
