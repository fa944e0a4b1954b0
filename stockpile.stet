// Records the truckloads that are tipped onto ore piles and the digs that take them to the mill,
// and estimates the gold in both from the laboratory's results.

import ./ore/estimate { Estimate, Grades, estimate }
import ./ore/mix { LoadId, Mix }
import ./ore/pad { Pad, PileSpec, Point }
import ./ore/pile { Pile, kg_in }

// The plant chooses these numbers, as it does a load's. Each kind is numbered separately.
pub type PileId = Int
pub type DigId = Int

// This is far more than any truck, and keeps the yard's totals within 64 bits.
export const max_load_kg = 1_000_000_000

// A weighed truckload, and where it was tipped.
pub data Tip { load: LoadId, pile: PileId, at: Point, kg: Int }

// A weight of ore from the top of a pile. It comes from the cell at `at`, and from the cells whose
// centers are within `reach_mm` of that point.
pub data Scoop { pile: PileId, at: Point, reach_mm: Int, kg: Int }

// Why a call was refused. A call that's refused changes nothing.
pub type Problem =
  | bad_pile_spec
  | bad_weight
  | bad_reach
  | off_the_pile
  | unknown_pile
  | unknown_load
  | unknown_dig
  | duplicate_pile
  | duplicate_load
  | duplicate_dig
  // This holds the kilograms that are in reach.
  | not_enough_ore(Int)

// Says what went wrong, for an operator or a log.
export fn Problem.message(self) -> Text {
  match self {
    :bad_pile_spec => "the pile's size, density or angle of repose is out of range"
    :bad_weight => "the weight is out of range"
    :bad_reach => "the reach is negative"
    :off_the_pile => "that point is outside the pile's grid"
    :unknown_pile => "there's no such pile"
    :unknown_load => "no such load has been tipped"
    :unknown_dig => "no such dig has been recorded"
    :duplicate_pile => "that pile already exists"
    :duplicate_load => "that load has already been tipped"
    :duplicate_dig => "that dig has already been recorded"
    :not_enough_ore(kg) => "only {kg} kg is in reach"
  }
}

type Dig { time: Int, mix: Mix }

// A plant's piles, and everything that has been tipped on them or dug from them. No estimate is
// stored, so none can be out of date.
pub type Yard {
  piles: Map<PileId, Pile> = Map(),
  tipped: Mix = Mix(),
  digs: Map<DigId, Dig> = Map(),
  grades: Grades = Map(),
}
  // Every load's kilograms are exactly divided between what remains and what was removed.
  claim every id: LoadId {
    @tipped.kg_of(id) == remaining_kg(@piles, id) + removed_kg(@digs, id)
  }
  claim every method except [record_tip] { identical(@tipped, old @tipped) }

// This counts the layers themselves, and not the totals that the piles keep.
spec fn remaining_kg(piles: Map<PileId, Pile>, id: LoadId) -> Int {
  piles.values().sum(pile => kg_in(pile.columns, id))
}

spec fn removed_kg(digs: Map<DigId, Dig>, id: LoadId) -> Int {
  digs.values().sum(dig => dig.mix.kg_of(id))
}

export fn Yard.new() -> Yard { Yard {} }

// Adds an empty pile.
export fn Yard.add_pile(edit self, id: PileId, plan: PileSpec) fails Problem {
  claim if fails { identical(self, old self) }
  claim if (old @piles).has(id) { fails }

  if @piles.has(id) { fail :duplicate_pile }
  pad = Pad.of(plan) else fail :bad_pile_spec
  @piles[id] = Pile(pad)
}

// Spreads a load over its pile. It's untested until it has a result.
export fn Yard.record_tip(edit self, tip: Tip) fails Problem {
  claim if fails { identical(self, old self) }
  claim succeeds
    == (not (old @tipped).has(tip.load)
      and 1 <= tip.kg <= max_load_kg
      and (old @piles).get(tip.pile) is some(pile)
      and pile.pad.has(tip.at))
  claim if succeeds { @tipped.kg_of(tip.load) == tip.kg }
  claim every id: LoadId {
    id == tip.load or @tipped.kg_of(id) == (old @tipped).kg_of(id)
  }

  if @tipped.has(tip.load) { fail :duplicate_load }
  edit pile = @piles.get(tip.pile) else fail :unknown_pile
  if not pile.pad.has(tip.at) { fail :off_the_pile }
  if not 1 <= tip.kg <= max_load_kg { fail :bad_weight }

  pile.tip(tip.load, tip.at, tip.kg)
  @tipped.add(tip.load, tip.kg)
}

// Returns what a dig would contain if it were made now.
export fn Yard.preview_dig(self, scoop: Scoop) -> Estimate fails Problem {
  claim if succeeds { result.tested_kg + result.untested_kg == scoop.kg }

  @check(scoop)
  estimate(@piles[scoop.pile].preview(scoop.at, scoop.reach_mm, scoop.kg), @grades)
}

// Takes ore from a pile to the mill, and returns what's known of it so far. The time is in any unit
// that the plant likes, such as Unix seconds.
export fn Yard.record_dig(edit self, id: DigId, time: Int, scoop: Scoop) -> Estimate fails Problem {
  claim if fails { identical(self, old self) }
  claim if (old @digs).has(id) { fails }
  claim if succeeds { @digs.has(id) and @digs[id].mix.total_kg() == scoop.kg }
  claim if succeeds { result.describes(@digs[id].mix, @grades) }
  claim if succeeds { (old self).preview_dig(scoop) == result }

  if @digs.has(id) { fail :duplicate_dig }
  @check(scoop)

  mix = @piles[scoop.pile].dig(scoop.at, scoop.reach_mm, scoop.kg)
  found = estimate(mix, @grades)
  @digs[id] = Dig { time, mix }
  found
}

// Returns what's known of the ore that's in a pile now.
export fn Yard.pile_estimate(self, id: PileId) -> Estimate fails Problem {
  claim succeeds == @piles.has(id)
  claim if succeeds { result.describes(@piles[id].mix, @grades) }

  pile = @piles.get(id) else fail :unknown_pile
  estimate(pile.mix, @grades)
}

// Returns what's known of an earlier dig, by all the results so far.
export fn Yard.dig_estimate(self, id: DigId) -> Estimate fails Problem {
  claim succeeds == @digs.has(id)
  claim if succeeds { result.describes(@digs[id].mix, @grades) }

  dig = @digs.get(id) else fail :unknown_dig
  estimate(dig.mix, @grades)
}

fn Yard.check(self, scoop: Scoop) fails Problem {
  pile = @piles.get(scoop.pile) else fail :unknown_pile
  if not pile.pad.has(scoop.at) { fail :off_the_pile }
  if scoop.reach_mm < 0 { fail :bad_reach }
  if scoop.kg < 1 { fail :bad_weight }

  available = pile.kg_in_reach(scoop.at, scoop.reach_mm)
  if scoop.kg > available { fail :not_enough_ore(available) }
}
