// Decides where a tipped load comes to rest.
//
// On level ground it forms a cone around the tipping point. Tilt the world by that cone's slope,
// and the ore behaves as water does: it fills the hollow that it's in, and then spills over the
// lowest edge. So it buries the side of an earlier heap and runs down into a pit, and a ridge holds
// it back. But ore that gets round a ridge heaps up behind it as if the ridge weren't there. All
// the levels here are in that tilted world.

import ./column { Column }
import ./deal { deal }
import ./pad { Cell, Pad, Point }

pub data Deposit { cell: Cell, kg: Int } where kg > 0

// A cell, and the level at which it starts to receive ore.
data Spot { cell: Cell, floor: Int }

// Spots that are all filled to one level.
type Pool { level: Int, spots: List<Spot> }
  claim @spots.size > 0
  claim every spot in @spots { spot.floor <= @level }

spec fn Pool.kg(self) -> Int { @level * @spots.size - @spots.sum(spot => spot.floor) }

// The ground as it's seen from a tipping point, and the part of it that the ore has found.
type Frontier {
  pad: Pad,
  columns: [Column],
  point: Point,
  slope_kg_per_mm: F64,
  seen: Set<Cell> = Set(),
  // The spots that are next to the ore, and have none of it yet.
  waiting: Heap<Spot> = Heap(),
}

pub fn spread(pad: Pad, columns: [Column], point: Point, kg: Int) -> List<Deposit> {
  require columns.size == pad.cell_count(), pad.has(point), kg > 0
  claim result.sum(deposit => deposit.kg) == kg

  var frontier = Frontier { pad, columns, point, slope_kg_per_mm: pad.slope_kg_per_mm() }
  frontier.discover(pad.cell_at(point))
  first = frontier.enter_lowest()

  // The ore is running into `pool`, and has come over those in `above`, lowest last.
  var pool = Pool.at(first), above = List<Pool>(), left = kg
  while left > 0 {
    invariant left >= 0 and above.sum(each_pool => each_pool.kg()) + pool.kg() + left == kg

    edge = frontier.lowest_floor() else Int.max_value()
    brim = above.last()?.level else Int.max_value()
    if above.last()?.level == pool.level {
      var joined = above.pop() else panic("it has a last pool")

      // Moving the smaller one keeps a large pool from being copied at every bump.
      if joined.spots.size > pool.spots.size { swap(edit joined, edit pool) }
      pool.spots.append(joined.spots)
    } else if edge <= pool.level + 1 {
      // A bump of one kilogram is only an earlier load's rounding, so it doesn't hold ore back.
      spot = frontier.enter_lowest()
      if spot.floor == pool.level {
        pool.spots.push(spot)
      } else if above.last()?.level == spot.floor {
        above[above.size - 1].spots.push(spot)  // This saves allocating a pool for every bump.
      } else if spot.floor > pool.level {
        above.push(Pool.at(spot))
      } else {
        above.push(replace(edit pool, Pool.at(spot)))
      }
    } else {
      rise = min(left / pool.spots.size, min(edge - 1, brim) - pool.level)
      if rise <= 0 { break }
      pool.level += rise
      left -= rise * pool.spots.size
    }
  }

  var deposits = List<Deposit>()
  for full in above { full.settle(0, edit deposits) }

  pool.spots.sort_by_int(spot => spot.cell)
  pool.settle(left, edit deposits)
  deposits
}

fn Pool.at(spot: Spot) -> Pool { Pool { level: spot.floor, spots: [spot] } }

// Lists the pool's ore by cell. The `odd_kg` that were too few to raise all of it are dealt evenly
// along its spots.
fn Pool.settle(self, odd_kg: Int, edit deposits: List<Deposit>) {
  require 0 <= odd_kg < @spots.size
  claim deposits.sum(deposit => deposit.kg)
    == (old deposits).sum(deposit => deposit.kg) + @kg() + odd_kg

  shares = deal(odd_kg, @spots.size)
  for at, spot in @spots {
    invariant deposits.sum(deposit => deposit.kg) - (old deposits).sum(deposit => deposit.kg)
      == @level * at - @spots[..at].sum(done => done.floor) + shares[..at].sum()

    kg = @level - spot.floor + shares[at]
    if kg > 0 { deposits.push(Deposit { cell: spot.cell, kg }) }
  }
}

fn Frontier.discover(edit self, cell: Cell) {
  if @seen.has(cell) { return }
  @seen.add(cell)

  drop = (@pad.distance_mm(@point, cell) * @slope_kg_per_mm).round().to_int()
    else panic("a pad's limits keep its slopes within an Int")
  @waiting.push(Spot { cell, floor: @columns[cell].height() + drop }, is_lower)
}

fn Frontier.lowest_floor(self) -> Int? { @waiting.peek()?.floor }

// Lets the ore into the lowest waiting spot, whose neighbors then wait in their turn.
fn Frontier.enter_lowest(edit self) -> Spot {
  spot = @waiting.pop(is_lower) else panic("a spot is waiting")
  pad = @pad
  pad.each_neighbor(spot.cell, cell => @discover(cell))
  spot
}

fn is_lower(a: Spot, b: Spot) -> Bool { (a.floor, a.cell) < (b.floor, b.cell) }
