// How tables of numbers stand for facts, and compiled rules for rules. None of this runs.
part of engine

// The relation of each table, and the text of each number.
spec data Encoding { relations: List<Relation>, texts: List<List<u8>> }

pub spec fn Constants.texts(self) -> [[u8]] { @numbers.keys() }

spec fn Database.encoding(self, constants: Constants) -> Encoding {
  Encoding { relations: @positions.keys(), texts: constants.texts() }
}

// Tables may have been added, but they're empty and the others haven't changed.
spec fn Database.extends(self, before: Database) -> Bool {
  before.positions.keys().is_prefix_of(@positions.keys()) and every at, table in @tables {
    if at < before.tables.size {
      table.width == before.tables[at].width and table.rows == before.tables[at].rows
    } else {
      table.size == 0
    }
  }
}

spec fn is_register_for(
  register: Size,
  term: Term,
  variable_count: Int,
  registers: [u32],
  texts: [[u8]],
) -> Bool {
  match term {
    :variable(number) => register == number and number < variable_count
    :constant(text) => variable_count <= register < registers.size
      and registers[register] < texts.size
      and texts[registers[register]] == text
  }
}

spec fn is_access_for(
  access: Access,
  atom: Atom,
  variable_count: Int,
  registers: [u32],
  encoding: Encoding,
) -> Bool {
  access.table < encoding.relations.size
    and encoding.relations[access.table] == atom.relation
    and access.registers.size == atom.terms.size
    and every at, term in atom.terms {
      is_register_for(access.registers[at], term, variable_count, registers, encoding.texts)
    }
}

spec fn is_compiled_from(compiled: CompiledRule, rule: Rule, encoding: Encoding) -> Bool {
  (count, registers) = (compiled.variable_count, compiled.registers)
  count <= registers.size
    and is_access_for(compiled.head, rule.head, count, registers, encoding)
    and compiled.body.size == rule.body.size
    and every at, atom in rule.body {
      is_access_for(compiled.body[at], atom, count, registers, encoding)
    }
}

spec fn are_compiled_from(compiled: [CompiledRule], rules: [Rule], encoding: Encoding) -> Bool {
  compiled.size == rules.size
    and every at, rule in rules { is_compiled_from(compiled[at], rule, encoding) }
}

spec fn has_width_of(access: Access, tables: [RowSet]) -> Bool {
  access.table < tables.size and tables[access.table].width == access.registers.size
}
