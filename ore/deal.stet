// Shares out kilograms that are too few for every cell to have one. On a fine grid, that can be a
// whole truckload, so giving them to the first cells would put it all on one side of the pile.

// Returns a 0 or a 1 for each cell, with the 1s evenly spaced from the first cell on.
pub fn deal(kg: Int, cells: Size) -> List<Int> {
  require 0 <= kg <= cells
  claim result.size == cells and result.sum() == kg and every share in result { 0 <= share <= 1 }

  // However many of the first cells you take, they have their fair share, to within a kilogram.
  claim every count in 1..=cells { 0 <= result[..count].sum() * cells - kg * count < cells }

  // The cells so far have had `ahead / cells` of a kilogram too much.
  var shares = List<Int>(), ahead = 0
  for at in 0..cells {
    invariant shares.size == at and ahead == shares.sum() * cells - kg * at
    invariant every count in 1..=at { 0 <= shares[..count].sum() * cells - kg * count < cells }

    share = Int(ahead < kg)
    shares.push(share)
    ahead += share * cells - kg
  }

  shares
}
