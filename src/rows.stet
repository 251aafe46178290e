// A compact set of rows of numbers. A few thousand notes can have tens of millions of
// consequences, which is too many to allocate one at a time.

pub type RowSet {
  pub readonly width: Size,
  pub readonly size: Size = 0,
  // The rows, end to end, in the order that they were added.
  cells: List<u32> = [],
  // A hash table with linear probing. A slot holds a row's position plus one, or 0 if it's free.
  // Its size is a power of two, and it's never more than half full.
  slots: List<u32> = [0, 0],
}

pub fn RowSet.new(width: Size) -> RowSet { RowSet { width } }

pub fn RowSet.row(self, position: Int) -> [u32] {
  @cells[position * @width..(position + 1) * @width]
}

pub fn RowSet.has(self, row: [u32]) -> Bool { @slots[@slot_for(row)] != 0 }

// Adds the row, unless it's there already.
pub fn RowSet.add(edit self, row: [u32]) {
  require row.size == @width

  slot = @slot_for(row)
  if @slots[slot] != 0 { return }
  @cells.extend(row)
  @size += 1
  @slots[slot] = u32(@size)
  if @size * 2 > @slots.size { @grow() }
}

// Returns the slot that holds the row, or else the free one where it belongs.
fn RowSet.slot_for(self, row: [u32]) -> Int {
  mask = @slots.size - 1
  var slot = hash(row) & mask
  while @slots[slot] != 0 and @row(@slots[slot] - 1) != row { slot = (slot + 1) & mask }
  slot
}

fn RowSet.grow(edit self) {
  @slots = List.filled(@slots.size * 2, u32(0))
  mask = @slots.size - 1
  for position in 0..@size {
    var slot = hash(@row(position)) & mask
    while @slots[slot] != 0 { slot = (slot + 1) & mask }
    @slots[slot] = u32(position + 1)
  }
}

fn hash(row: [u32]) -> Int {
  var mixed: u64 = 0
  for cell in row {
    mixed = (mixed ^ u64(cell)) *% 0x9e37_79b9_7f4a_7c15
    mixed ^= mixed >> 32
  }

  Int(mixed >> 1)
}
