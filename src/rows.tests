import random

type Cell = u32 where it < 4  // With so few values, rows often repeat.
type Width = Int where 0 <= it <= 3

test "a RowSet agrees with a plain list" (width: Width, triples: List<(Cell, Cell, Cell)>) {
  var set = RowSet.new(width), model = List<List<u32>>()
  for (a, b, c) in triples {
    var row: List<u32> = [a, b, c]
    row.truncate(width)
    expect set.has(row) == model.has(row)
    set.add(row)
    if not model.has(row) { model.push(row) }
    expect set.size == model.size
  }

  for position, row in model { expect set.row(position) == row }
}

test "no row is lost or invented as the table grows" {
  var set = RowSet.new(2)
  for n in 0..20_000 { set.add([u32(n / 100), u32(n % 100)]) }
  expect set.size == 20_000
  for n in 0..20_000 {
    expect set.has([u32(n / 100), u32(n % 100)])
    expect not set.has([u32(n / 100), u32(n % 100 + 100)])
  }
}

test "offers are new just when their rows are missing, whatever the set remembers" (seed: u64) {
  var rng = random.new(seed), rows = RowSet.new(2), spare_bytes = each(0, 500, 100_000)
  for _ in 0..100 {
    row = List.filled_by(2, _ => u32(rng.below(5) * 100))
    if rng.chance(0.3) { rows.add(row) }
    (column, cells) = (rng.below(2), List.filled_by(12, _ => u32(rng.below(5) * 100)))
    expected = [0, 1, 2, 3].map(at => u32(at)).filter(at => {
      offer = cells[3 * at..]
      not rows.has(if column == 0 { [offer[1], row[1]] } else { [row[0], offer[1]] })
    })

    expect rows.new_offers(row, column, Offers { cells, width: 3, column: 1 }, spare_bytes)
      == expected
  }
}
