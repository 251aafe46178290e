// Names some of the rows in a list, without copying them.
part of joins

// The positions from `first` up to `end`, or just the chosen ones of those. It doesn't say what
// they're positions in. A trigger's rows are selected from its table, and a later step's from a
// group in its index.
type Selection { first: Size, end: Size, chosen: List<u32>? = none }

fn Selection.size(self) -> Int { @chosen?.size else @end - @first }

fn Selection.position(self, at: Int) -> Int {
  if @chosen is some(positions) { positions[at] } else { @first + at }
}
