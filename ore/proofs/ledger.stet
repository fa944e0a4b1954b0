// Why a ledger that balances load by load also balances in tested weight, untested weight and gold.

part of ledger

type Part = MapEntry<LoadId, Int>

proof fn estimates_balance(ledger: Ledger, remaining: Mix, grades: Grades) {
  require ledger.leaves(remaining)
  claim ledger.balances_in(remaining, mix => tested_kg(mix, grades))
  claim ledger.balances_in(remaining, mix => untested_kg(mix, grades))
  claim ledger.balances_in(remaining, mix => gold_ug(mix, grades))

  values_balance(
    ledger,
    remaining,
    load => if grades.has(load) { 1 } else { 0 },
    part => if grades.has(part.key) { part.value } else { 0 },
  )
  values_balance(
    ledger,
    remaining,
    load => if grades.has(load) { 0 } else { 1 },
    part => if grades.has(part.key) { 0 } else { part.value },
  )
  values_balance(
    ledger,
    remaining,
    load => if grades.get(load) is some(grade) { grade } else { 0 },
    part => if grades.get(part.key) is some(grade) { part.value * grade } else { 0 },
  )
}

spec fn Ledger.balances_in(self, remaining: Mix, amount: fn(Mix) -> Int) -> Bool {
  amount(@tipped) + amount(@moved_in)
    == amount(@moved_out) + amount(@milled) + amount(@written_off) + amount(remaining)
}

// It balances in any value that's a fixed rate for each kilogram of a load.
proof fn values_balance(
  ledger: Ledger,
  remaining: Mix,
  rate: fn(LoadId) -> Int,
  value: fn(Part) -> Int,
) {
  require ledger.leaves(remaining), every part: Part { value(part) == part.value * rate(part.key) }
  claim ledger.balances_in(remaining, mix => mix.parts.entry_list().sum(value))

  came = ledger.tipped.parts.entry_list() + ledger.moved_in.parts.entry_list()
  went = ledger.moved_out.parts.entry_list()
    + ledger.milled.parts.entry_list()
    + ledger.written_off.parts.entry_list()
    + remaining.parts.entry_list()
  same_loads_have_same_value(came, went, rate, value)
}

spec fn kg_among(parts: [Part], load: LoadId) -> Int {
  parts.sum(part => if part.key == load { part.value } else { 0 })
}

proof fn same_loads_have_same_value(
  came: [Part],
  went: [Part],
  rate: fn(LoadId) -> Int,
  value: fn(Part) -> Int,
) {
  require every part: Part { value(part) == part.value * rate(part.key) }
  require every id: LoadId { kg_among(came, id) == kg_among(went, id) }
  claim came.sum(value) == went.sum(value)
  decreases came.size + went.size

  first = (came.first() else went.first()) else return
  load = first.key
  leave_out_load(came, load, rate, value)
  leave_out_load(went, load, rate, value)
  same_loads_have_same_value(without_load(came, load), without_load(went, load), rate, value)
}

spec fn without_load(parts: [Part], load: LoadId) -> [Part] {
  parts.filter(part => part.key != load)
}

proof fn leave_out_load(
  parts: [Part],
  load: LoadId,
  rate: fn(LoadId) -> Int,
  value: fn(Part) -> Int,
) {
  spec rest = without_load(parts, load)

  require every part: Part { value(part) == part.value * rate(part.key) }

  claim parts.sum(value) == rest.sum(value) + kg_among(parts, load) * rate(load)
  claim every id: LoadId {
    kg_among(rest, id) == if id == load { 0 } else { kg_among(parts, id) }
  }

  if not parts.is_empty() { leave_out_load(parts[..parts.size - 1], load, rate, value) }
}
