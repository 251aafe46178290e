type Cell = u32 where it < 4  // With so few values, rows often repeat.
type Width = Int where 0 <= it <= 3

test "a RowSet agrees with a plain list" (width: Width, triples: List<(Cell, Cell, Cell)>) {
  var set = RowSet.new(width), model = List<List<u32>>()
  for (a, b, c) in triples {
    var row: List<u32> = [a, b, c]
    row.truncate(width)
    expect set.has(row) == model.has(row)
    set.add(row)
    if not model.has(row) { model.push(row) }
    expect set.size == model.size
  }

  for position, row in model { expect set.row(position) == row }
}

test "no row is lost or invented as the table grows" {
  var set = RowSet.new(2)
  for n in 0..20_000 { set.add([u32(n / 100), u32(n % 100)]) }
  expect set.size == 20_000
  for n in 0..20_000 {
    expect set.has([u32(n / 100), u32(n % 100)])
    expect not set.has([u32(n / 100), u32(n % 100 + 100)])
  }
}
