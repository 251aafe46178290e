// What makes a plan right, whichever order it takes the conditions in. None of this runs.
part of joins

// Between two steps: which registers have values, and which conditions are still to be met.
spec data Stage { is_set: List<Bool>, waiting: List<Access> }

spec fn Stage.has_set(self, register: Int) -> Bool { @is_set.get(register) else false }

// The register matters to the head or to a condition that's waiting.
spec fn Stage.reads(self, rule: CompiledRule, register: Size) -> Bool {
  rule.head.registers.has(register) or any access in @waiting { access.registers.has(register) }
}

spec fn first_stage(rule: CompiledRule) -> Stage {
  Stage {
    is_set: range_list(0, rule.registers.size).map(register => register >= rule.variable_count),
    waiting: rule.body,
  }
}

// The columns are in order, and their registers have values.
spec fn are_key_columns(columns: [Size], access: Access, is_set: [Bool]) -> Bool {
  (every column in columns {
    column < access.registers.size and (is_set.get(access.registers[column]) else false)
  })
    and if columns.size == access.registers.size {
      every at, column in columns { column == at }
    }
}

// A register is assigned only by the first column that has it.
spec fn Step.assigns_once(self) -> Bool {
  @assigns.size == @access.registers.size and every column in 0..@assigns.size {
    if @assigns[column] {
      not @access.registers[..column].has(@access.registers[column])
    }
  }
}

spec fn Step.sets(self, register: Int) -> Bool {
  any column, each in @access.registers { each == register and (@assigns.get(column) else false) }
}

// The step sets just those of its registers that had no value. If it stops at one match, nothing
// reads them.
spec fn Step.sets_the_rest(self, rule: CompiledRule, is_set: [Bool], after: Stage) -> Bool {
  opaque
  @assigns_once() and are_key_columns(@key_columns, @access, is_set) and every register: Size {
    @sets(register) == (@access.registers.has(register) and not (is_set.get(register) else false))
      and after.has_set(register) == ((is_set.get(register) else false) or @sets(register))
      and if @needs_one_match and @sets(register) { not after.reads(rule, register) }
  }
}

// This is the stage after the condition is met: its registers have values, and the others wait.
spec fn Stage.follows(self, before: Stage, access: Access) -> Bool {
  (every register: Size {
    @has_set(register) == (before.has_set(register) or access.registers.has(register))
  }) and every other in before.waiting { other == access or @waiting.has(other) }
}

// The step meets one waiting condition, and leaves the others waiting.
spec fn Step.leads(self, rule: CompiledRule, before: Stage, after: Stage) -> Bool {
  @sets_the_rest(rule, before.is_set, after)
    and @has_right_shortcuts(rule, before)
    and rule.body.has(@access)
    and before.waiting.has(@access)
    and (every access in before.waiting { access == @access or after.waiting.has(access) })
    and every access in after.waiting { before.waiting.has(access) }
}

// `stages` has the stage before each step, and the one after the last.
spec fn are_steps_for(steps: [Step], stages: [Stage], rule: CompiledRule) -> Bool {
  stages.size == steps.size + 1
    and every at, step in steps { step.leads(rule, stages[at], stages[at + 1]) }
}

spec fn Plan.is_for(self, rule: CompiledRule, trigger: Int) -> Bool {
  0 <= trigger < rule.body.size
    and @trigger.access == rule.body[trigger]
    and are_steps_for(@steps, @stages, rule)
    and @trigger.leads(rule, first_stage(rule), @stages[0])
    and @stages[@steps.size].waiting.size == 0
}
