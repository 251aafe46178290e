// Remembers where a join has been. Along `e(A, B), e(B, C), e(C, D)`, many values of B may lead
// from one A to the same C, and only the first has to go on to D.
part of joins

// A step remembers this many visits, and a few for each key in its index, before it starts afresh.
// That covers a walk from one note, and keeps a join that never comes back from filling memory.
const spare_visits = 65_536
const visits_per_key = 4

// For each step, the values of its `visit_key` with which the rest of the plan has been run.
type Visits { by_depth: List<RowSet> = [] }

// Returns the variables that are set before the condition, and that it or anything later reads.
// That's none unless another has just stopped mattering, since only then can two visits agree.
fn visit_key(
  access: Access,
  rule: CompiledRule,
  is_set: [Bool],
  earlier: [Step],
  later: [Access],
) -> List<Size>? {
  claim if result is some(key) {
    every register in 0..rule.variable_count {
      if (is_set.get(register) else false)
          and (access.registers.has(register)
            or Stage { is_set, waiting: later }.reads(rule, register)) {
        key.has(register)
      }
    }
  }

  var key = List<Size>(), may_repeat = false
  for register in 0..rule.variable_count {
    if not is_set[register] { continue }
    if access.registers.has(register) or rule.is_read(register, later) {
      key.push(register)
    } else if not may_repeat {
      may_repeat = mattered_lately(register, earlier)
    }
  }

  if may_repeat { key } else { none }
}

// Returns whether the variable still mattered at the last step that goes through all its matches,
// if there's one. Otherwise that step has already merged the visits that only differed in it.
fn mattered_lately(register: Size, earlier: [Step]) -> Bool {
  last = earlier.find_last_where(step => not step.needs_one_match) else return true
  earlier[last..].any(step => step.access.registers.has(register))
}

fn Visits.has(self, depth: Size, key: [Size], registers: [u32], edit scratch: List<u32>) -> Bool {
  claim result == @holds(depth, key_of(registers, key))

  visited = @by_depth.get(depth) else return false
  copy_values(key, registers, edit scratch)
  visited.has(scratch)
}

fn Visits.add(
  edit self,
  depth: Size,
  key: [Size],
  registers: [u32],
  index: Index,
  edit scratch: List<u32>,
) {
  claim every at: Size {
    every row: Valuation {
      if @holds(at, row.values) {
        (old self).holds(at, row.values) or at == depth and row.values == key_of(registers, key)
      }
    }
  }

  if depth >= @by_depth.size { @by_depth.grow_to(depth + 1, RowSet.new(0)) }
  edit visited = @by_depth[depth]
  if visited.width != key.size or visited.size > spare_visits + visits_per_key * index.groups.size {
    visited = RowSet.new(key.size)
  }

  copy_values(key, registers, edit scratch)
  visited.add(scratch)
}
