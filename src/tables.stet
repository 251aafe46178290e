// The words in which the engine makes its claims about tables of numbers. None of this runs.
import ./rows { RowSet }

// No row has been lost or moved.
pub spec fn grows(before: [RowSet], after: [RowSet]) -> Bool {
  before.size == after.size and every at in 0..before.size {
    before[at].width == after[at].width and before[at].rows.is_prefix_of(after[at].rows)
  }
}

// Each count is of some of its table's first rows.
pub spec fn are_counts_of(counts: [Size], tables: [RowSet]) -> Bool {
  counts.size == tables.size and every at in 0..tables.size { counts[at] <= tables[at].size }
}
