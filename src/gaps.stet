// Tests many rows at once that differ in just one column. Joining two large relations can reach
// each conclusion thousands of times, and testing a bit is far quicker than looking up a row.
part of rows

// About how many bytes a gap takes, apart from its bits.
const gap_bytes = 128

const no_bits = BitSet.new()

// A row with 0 in place of one column's value.
data Gap { row: List<u32>, column: Size }

// Values that are known to fill each gap. Each value that fills any has a bit of its own, so the
// bits lie close together however many other constants there are.
type Fillers {
  by_gap: Map<Gap, BitSet> = Map(),
  // Each value's bit, or 0 if it has none.
  bits: List<u32> = [],
  last_bit: u32 = 0,
  byte_count: Int = 0,
}
  claim @have_own_bits()

// Rows end to end, each of which offers the value in one of its columns.
pub data Offers { cells: [u32], width: Size, column: Size } where column < width

pub inline fn Offers.count(self) -> Size { @cells.size / @width }

pub inline fn Offers.value(self, position: Size) -> u32 { @cells[position * @width + @column] }

// Returns the positions of the offers whose value makes a new row if it's put in that column of
// `row`. To be quicker next time, the set may use about `spare_bytes`.
pub fn RowSet.new_offers(
  edit self,
  row: [u32],
  column: Size,
  offers: Offers,
  spare_bytes: Int,
) -> List<u32> {
  require column < row.size
  claim @rows == old @rows, @width == old @width
  claim every position in result { position < offers.count() }
  claim every position in 0..offers.count() {
    (any each in result { each == position })
      or @rows.has(row.with_item_at(column, offers.value(position)))
  }

  var gap = Gap { row, column }, filled = copy row
  gap.row[column] = 0
  var new = List<u32>(), found = List<u32>()
  unknown = @fillers.unknown(gap, offers)
  for at, position in unknown {
    invariant every value in found { @rows.has(gap.filled_by(value)) }
    invariant every done in unknown[..at] {
      new.has(done) or @rows.has(gap.filled_by(offers.value(done)))
    }

    filled[column] = offers.value(position)
    if @has(filled) { found.push(filled[column]) } else { new.push(position) }
  }

  prove every value: u32 { gap.filled_by(value) == row.with_item_at(column, value) }
  if not found.is_empty() and @fillers.byte_count < spare_bytes { @fillers.add(gap, found) }
  new
}

// Returns the positions of the offers that aren't known to fill the gap.
fn Fillers.unknown(self, gap: Gap, offers: Offers) -> List<u32> {
  claim every position in result { position < offers.count() }
  claim every position in 0..offers.count() {
    (any each in result { each == position }) or @has(gap, offers.value(position))
  }

  known = @by_gap.get(gap) else no_bits
  var positions = List<u32>()
  for position in 0..offers.count() {
    if not (@bits.get(offers.value(position)) is some(bit) and known.has(bit)) {
      positions.push(u32(position))
    }
  }

  positions
}

fn Fillers.add(edit self, gap: Gap, values: [u32]) {
  claim every other: Gap {
    every value: u32 {
      if @has(other, value) {
        (old self).has(other, value) or other == gap and values.has(value)
      }
    }
  }

  before = @size_of(gap)
  _ = @by_gap.get_or_insert(gap, BitSet.new())
  for value in values {
    invariant @by_gap.has(gap), @have_own_bits()
    invariant every other: Gap {
      every each: u32 {
        if @has(other, each) {
          (old self).has(other, each) or other == gap and values.has(each)
        }
      }
    }

    bit = @bit_for(value)
    @by_gap[gap].add(bit)
  }

  @byte_count += @size_of(gap) - before
}

fn Fillers.bit_for(edit self, value: u32) -> u32 {
  claim value < @bits.size, result == @bits[value], result != 0, identical(@by_gap, old @by_gap)
  claim every gap: Gap {
    every each: u32 { @has(gap, each) == (old self).has(gap, each) }
  }

  @bits.grow_to(Int(value) + 1, 0)
  if @bits[value] == 0 {
    @last_bit += 1
    @bits[value] = @last_bit
  }

  @bits[value]
}

// Returns about how many bytes the gap takes, with the list that all the gaps share.
fn Fillers.size_of(self, gap: Gap) -> Int {
  4 * @bits.size
    + if @by_gap.get(gap) is some(known) { gap_bytes + 8 * known.key().size } else { 0 }
}
