// All the ore that has come to one pile or left it. It's kept by load, so that an account follows
// the laboratory's results without visiting every report.

part proofs/ledger

import ./estimate { Estimate, Grades, estimate, gold_ug, tested_kg, untested_kg }
import ./mix { LoadId, Mix }

// A pile's whole life. `tipped` and `moved_in` add up to the other four. A move within the pile is
// neither in nor out.
pub data Account {
  tipped: Estimate,
  moved_in: Estimate,
  moved_out: Estimate,
  milled: Estimate,
  written_off: Estimate,
  remaining: Estimate,
}

pub data Ledger {
  tipped: Mix = Mix(),
  moved_in: Mix = Mix(),
  moved_out: Mix = Mix(),
  milled: Mix = Mix(),
  written_off: Mix = Mix(),
}

// Whether what remains of each load is just what came, less what went.
pub spec fn Ledger.leaves(self, remaining: Mix) -> Bool {
  every id: LoadId {
    @tipped.kg_of(id) + @moved_in.kg_of(id)
      == @moved_out.kg_of(id) + @milled.kg_of(id) + @written_off.kg_of(id) + remaining.kg_of(id)
  }
}

// Whether any of a load has ever come from another pile, or gone to one.
pub fn Ledger.has_moved(self, load: LoadId) -> Bool { @moved_in.has(load) or @moved_out.has(load) }

// Whether the load's tip is struck out, and nothing else has changed.
pub spec fn Ledger.is_rid_of(self, earlier: Ledger, load: LoadId) -> Bool {
  @tipped.is_rid_of(earlier.tipped, load)
    and identical(@moved_in, earlier.moved_in)
    and identical(@moved_out, earlier.moved_out)
    and identical(@milled, earlier.milled)
    and identical(@written_off, earlier.written_off)
}

pub fn Ledger.account(self, remaining: Mix, grades: Grades) -> Account {
  claim result.describes(self, remaining, grades)
  claim if @leaves(remaining) { result.is_balanced() } by {
    estimates_balance(self, remaining, grades)
  }

  Account {
    tipped: estimate(@tipped, grades),
    moved_in: estimate(@moved_in, grades),
    moved_out: estimate(@moved_out, grades),
    milled: estimate(@milled, grades),
    written_off: estimate(@written_off, grades),
    remaining: estimate(remaining, grades),
  }
}

pub spec fn Account.describes(self, ledger: Ledger, remaining: Mix, grades: Grades) -> Bool {
  @tipped.describes(ledger.tipped, grades)
    and @moved_in.describes(ledger.moved_in, grades)
    and @moved_out.describes(ledger.moved_out, grades)
    and @milled.describes(ledger.milled, grades)
    and @written_off.describes(ledger.written_off, grades)
    and @remaining.describes(remaining, grades)
}

pub spec fn Account.is_balanced(self) -> Bool {
  @balances_in(part => part.tested_kg)
    and @balances_in(part => part.untested_kg)
    and @balances_in(part => part.gold_ug)
}

spec fn Account.balances_in(self, amount: fn(Estimate) -> Int) -> Bool {
  amount(@tipped) + amount(@moved_in)
    == amount(@moved_out) + amount(@milled) + amount(@written_off) + amount(@remaining)
}
