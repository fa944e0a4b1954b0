// Shares moved ore among the cells that it lands on, so that each gets its part of every load.

import ./column { Column }
import ./mix { LoadId, Mix }

data Lot { load: LoadId, kg: Int } where kg >= 0

// The kilograms that are still to land, lined up by rising load number.
pub type Blend {
  lots: List<Lot>,
  pub readonly kg: Int,
  // How many of the cells so far were due each weight.
  cells_by_due: Map<Int, Size> = Map(),
}
  claim @kg == @lots.sum(lot => lot.kg)
  claim every i in 1..@lots.size { @lots[i - 1].load < @lots[i].load }

pub spec fn Blend.kg_of(self, load: LoadId) -> Int { kg_among(@lots, load) }

spec fn kg_among(lots: [Lot], load: LoadId) -> Int {
  lots.sum(lot => if lot.load == load { lot.kg } else { 0 })
}

pub fn Blend.new(mix: Mix) -> Blend {
  claim result.kg == mix.total_kg()
  claim every id: LoadId { result.kg_of(id) == mix.kg_of(id) }

  var lots = mix.parts.map((load, kg) => Lot { load, kg })
  prove lots.sum(lot => lot.kg) == mix.total_kg()
  prove every id: LoadId { kg_among(lots, id) == mix.kg_of(id) }
  lots.sort_by(lot => lot.load)
  Blend { kg: lots.sum(lot => lot.kg), lots }
}

// Stacks `due` kilograms on a column. They're evenly spaced along the line, at the places
// `(i * @kg + offset) / due`.
pub fn Blend.serve(edit self, due: Int, edit column: Column) {
  require 0 < due <= @kg
  claim @kg == old @kg - due and column.height() == (old column).height() + due
  claim (old column).is_base_of(column)
  claim every id: LoadId {
    @kg_of(id) + column.kg_of(id) == (old self).kg_of(id) + (old column).kg_of(id)
  }

  // Each load gives its fair share, to within a kilogram.
  claim @lots.size == (old @lots).size and every i, lot in old @lots {
    @lots[i].load == lot.load and is_fair(lot.kg - @lots[i].kg, lot.kg, due, old @kg)
  }

  // Each weight counts its own turns. Heavier and lighter cells alternate in a regular pattern,
  // which could fall into step with a single count.
  edit earlier = @cells_by_due.get_or_insert(due, 0)

  // The turns start from `due`, since turn 0 always rounds in favor of the lowest load. On rough
  // ground nearly every cell is the first of its weight, so the first cells would use that load up.
  offset = golden_offset(due + earlier, @kg)
  earlier += 1

  // Of the first `passed` places, the column takes `(passed * due - offset) / @kg`, rounded up.
  var passed = 0, taken = 0
  for at, edit lot in @lots {
    invariant @kg == old @kg and @lots.size == (old @lots).size
    invariant every i, other in @lots { other.load == (old @lots)[i].load }
    invariant every i in at..@lots.size { @lots[i] == (old @lots)[i] }
    invariant passed == (old @lots)[..at].sum(done => done.kg)
    invariant 0 <= taken * @kg + offset - passed * due < @kg
    invariant @lots.sum(other => other.kg) == @kg - taken
    invariant column.height() == (old column).height() + taken and (old column).is_base_of(column)
    invariant every id: LoadId {
      kg_among(@lots, id) + column.kg_of(id) == kg_among(old @lots, id) + (old column).kg_of(id)
    }

    invariant every i in 0..at {
      is_fair((old @lots)[i].kg - @lots[i].kg, (old @lots)[i].kg, due, @kg)
    }

    passed += lot.kg
    if passed * due - offset > taken * @kg {
      share = (passed * due - offset).ceil_div(@kg) - taken
      column.add_layer(lot.load, share)
      lot.kg -= share
      taken += share
    }
  }

  @kg -= due
}

// Each turn goes 0.618 of the way round the line. That's the golden ratio, so any run of turns
// covers the line evenly, and even cells of one kilogram each get all the loads between them.
fn golden_offset(turn: Int, kg: Int) -> Int {
  require turn >= 0, kg > 0
  claim 0 <= result < kg

  billionths = turn * 618_033_989 % 1_000_000_000
  billionths * kg / 1_000_000_000
}

spec fn is_fair(share: Int, kg: Int, due: Int, total: Int) -> Bool {
  -total < share * total - kg * due < total
}
