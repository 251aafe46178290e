// A compact set of rows of numbers. A few thousand notes can have tens of millions of
// consequences, which is too many to allocate one at a time.
import bitset { BitSet }

part gaps, proofs/engine/rows

pub type RowSet {
  pub readonly width: Size,
  pub readonly size: Size = 0,
  // The rows in the order that they were added, for claims.
  pub readonly rows: ProofOnly<List<List<u32>>> = proof_only([]),
  // The same rows, end to end.
  cells: List<u32> = [],
  // A hash table with linear probing. A slot holds a row's position plus one, or 0 if it's free.
  slots: List<u32> = [0, 0],
  // Some of the same rows again, for `new_offers`.
  fillers: Fillers = Fillers {},
}
  claim @rows.size == @size, @size < 1 << 32, @rows.all_distinct(row => row)
  claim every row in @rows { row.size == @width }
  claim is_flattened(@cells, @rows, @width)
  claim is_power_of_two(@slots.size), @size * 2 <= @slots.size, are_placed(@slots, @rows)
  claim @fillers.are_in(@rows)

pub fn RowSet.new(width: Size) -> RowSet {
  claim result.width == width, result.size == 0

  RowSet { width }
}

pub fn RowSet.row(self, position: Int) -> [u32] {
  claim if 0 <= position < @size { result == @rows[position] }

  @cells[position * @width..(position + 1) * @width]
}

pub fn RowSet.has(self, row: [u32]) -> Bool {
  claim result == @rows.has(row)

  @slots[@slot_for(row)] != 0
}

// Adds the row, unless it's there already.
pub fn RowSet.add(edit self, row: [u32]) {
  require row.size == @width
  claim terminates
  claim @width == old @width
  claim @rows == if (old @rows).has(row) { old @rows } else { old @rows + [row] }

  slot = @slot_for(row)
  if @slots[slot] != 0 { return }
  @cells.extend(row)
  @size += 1
  number = u32(@size)
  proof filling_keeps_rows(@slots, @rows, row, slot, number)
  @rows = proof_only(@rows + [row])
  @slots[slot] = number
  if @size * 2 > @slots.size {
    @slots = List.filled(@slots.size * 2, u32(0))
    place_rows(edit @slots, @cells, @width, @size, @rows)
  }
}

// Returns the slot that holds the row, or else the free one where it belongs.
fn RowSet.slot_for(self, row: [u32]) -> Int {
  claim 0 <= result < @slots.size, (@slots[result] != 0) == @rows.has(row)
  claim is_unbroken(@slots, home(row, @slots.size), result)

  mask = @slots.size - 1
  var slot = hash(row) & mask
  proof has_free_slot(@slots, @rows)
  spec free = @slots.find(0) else 0
  spec first = slot
  while @slots[slot] != 0 and @row(@slots[slot] - 1) != row {
    decreases if slot <= free { free - slot } else { free + @slots.size - slot }
    invariant every at in 0..@slots.size {
      if is_between(first, at, slot) { @slots[at] != 0 and @rows[@slots[at] - 1] != row }
    }

    proof next_slot(slot, @slots.size)
    slot = (slot + 1) & mask
  }

  slot
}

// Fills an empty table with the `size` rows that are in `cells`.
fn place_rows(
  edit slots: List<u32>,
  cells: [u32],
  width: Size,
  size: Size,
  rows: ProofOnly<List<List<u32>>>,
) {
  proved require rows.size == size, is_flattened(cells, rows, width)
  proved require is_power_of_two(slots.size), size < slots.size, are_placed(slots, [])
  claim slots.size == old slots.size, are_placed(slots, rows)

  mask = slots.size - 1
  for position in 0..size {
    var slot = hash(cells[position * width..(position + 1) * width]) & mask
    proof has_free_slot(slots, rows[..position])
    spec free = slots.find(0) else 0
    while slots[slot] != 0 {
      decreases if slot <= free { free - slot } else { free + slots.size - slot }
      invariant 0 <= slot < slots.size, is_unbroken(slots, home(rows[position], slots.size), slot)

      proof next_slot(slot, slots.size)
      slot = (slot + 1) & mask
    }

    number = u32(position + 1)
    slots[slot] = number
  }
}

fn hash(row: [u32]) -> Int {
  var mixed: u64 = 0
  for cell in row {
    mixed = (mixed ^ u64(cell)) *% 0x9e37_79b9_7f4a_7c15
    mixed ^= mixed >> 32
  }

  Int(mixed >> 1)
}
