// Tests many rows at once that differ in just one column. Joining two large relations can reach
// each conclusion thousands of times, and testing a bit is far quicker than looking up a row.
part of rows

import hint

// About how many bytes a gap takes, apart from its bits.
const gap_bytes = 128

const no_bits = BitSet.new()

// A row with 0 in place of one column's value.
data Gap { row: List<u32>, column: Size }

// Values that are known to fill each gap. Each value that fills any has a bit of its own, so the
// bits lie close together however many other constants there are.
type Fillers {
  by_gap: Map<Gap, BitSet> = Map(),
  // Each value's bit, or 0 if it has none.
  bits: List<u32> = [],
  last_bit: u32 = 0,
  byte_count: Int = 0,
}

// Rows end to end, each of which offers the value in one of its columns.
pub data Offers { cells: [u32], width: Size, column: Size }

// Returns the offers, end to end, whose value makes a new row if it's put in that column of `row`.
// To be quicker next time, the set may use about `spare_bytes`.
pub fn RowSet.new_offers(
  edit self,
  row: [u32],
  column: Size,
  offers: Offers,
  spare_bytes: Int,
) -> List<u32> {
  var gap = Gap { row, column }, filled = copy row
  gap.row[column] = 0
  var new = List<u32>(), found = List<u32>()
  for position in @fillers.unknown(gap, offers) {
    offer = offers.cells[position * offers.width..(position + 1) * offers.width]
    filled[column] = offer[offers.column]
    if @has(filled) { found.push(filled[column]) } else { new.extend(offer) }
  }

  if not found.is_empty() and @fillers.byte_count < spare_bytes { @fillers.add(gap, found) }
  new
}

// Returns the positions of the offers that aren't known to fill the gap.
fn Fillers.unknown(self, gap: Gap, offers: Offers) -> List<Size> {
  hint.no_inline()  // Its loop may run billions of times, and needs the registers to itself.
  known = @by_gap.get(gap) else no_bits
  var positions = List<Size>()
  for position in 0..offers.cells.size / offers.width {
    value = offers.cells[position * offers.width + offers.column]
    if not (@bits.get(value) is some(bit) and known.has(bit)) { positions.push(position) }
  }

  positions
}

fn Fillers.add(edit self, take gap: Gap, values: [u32]) {
  if not @by_gap.has(gap) { @byte_count += gap_bytes }
  edit known = @by_gap.get_or_insert(gap, BitSet.new())
  @byte_count -= 8 * known.key().size + 4 * @bits.size
  for value in values {
    @bits.grow_to(Int(value) + 1, 0)
    if @bits[value] == 0 {
      @last_bit += 1
      @bits[value] = @last_bit
    }

    known.add(@bits[value])
  }

  @byte_count += 8 * known.key().size + 4 * @bits.size
}
