import ./pad { PileSpec }

fn pad_of(cells_x: Int, cells_y: Int, kg_per_m3: Int, repose_degrees: Int) -> Pad {
  Pad.of(PileSpec { cells_x, cells_y, cell_mm: 1000, kg_per_m3, repose_degrees })
    else panic("the plan is valid")
}

// Returns the kilograms that each cell receives.
fn spread_over(pad: Pad, heights: [Int], point: Point, kg: Int) -> List<Int> {
  columns = heights.map(height => {
    var column = Column()
    if height > 0 { column.add_layer(1, height) }
    column
  })

  var received = List.filled(heights.size, 0)
  for deposit in spread(pad, columns, point, kg) { received[deposit.cell] += deposit.kg }
  received
}

// Tips on a single row of cells, where a slope comes to rest at 10 kg from one cell to the next.
fn spread_in_row(heights: [Int], cell: Int, kg: Int) -> List<Int> {
  point = Point { x_mm: cell * 1000 + 500, y_mm: 500 }
  spread_over(pad_of(heights.size, 1, 10, 45), heights, point, kg)
}

test "a load makes a cone on level ground" {
  expect spread_in_row([0, 0, 0, 0, 0, 0, 0], 3, 90) == [0, 10, 20, 30, 20, 10, 0]
}

test "a load on a heap covers its sides" {
  expect spread_in_row([0, 10, 20, 10, 0], 2, 15) == [3, 3, 3, 3, 3]
}

test "the edge of the pad holds the ore in" {
  expect spread_in_row([0, 0, 0], 0, 360) == [130, 120, 110]
}

test "ore that's tipped at the top of a face runs down to its foot" {
  expect spread_in_row([100, 100, 0, 0, 0], 1, 30) == [0, 0, 20, 10, 0]
}

test "ore passes a ridge only once it has filled to within a kilogram of it" {
  expect spread_in_row([0, 50, 0], 0, 59) == [59, 0, 0]
  expect spread_in_row([0, 50, 0], 0, 60) == [59, 0, 1]
  expect spread_in_row([0, 50, 0], 0, 75) == [59, 0, 16]
  expect spread_in_row([0, 50, 0], 0, 106) == [62, 2, 42]
}

test "a truckload has the height and width of a real cone" {
  // 200 t at 1.8 t/m³ and 37° is a cone that's 3.92 m high and 5.20 m in radius.
  received =
    spread_over(pad_of(21, 21, 1800, 37), [0; 441], Point { x_mm: 10_500, y_mm: 10_500 }, 200_000)
  expect (F64(received[220]) / 1800.0 - 3.92).abs() < 0.02
  expect received[225] > 0 and received[226] == 0
}

// The plain version. The lowest cells that the ore has reached get a kilogram each, after the ore
// has run on to any neighbor that's at most a kilogram higher. The last few are evenly spaced.
fn spread_by_kilograms(heights: [Int], point: Point, kg: Int) -> List<Int> {
  var received = List.filled(20, 0)
  var reached: List<Int> = [point.y_mm / 1000 * 5 + point.x_mm / 1000]
  floors = List.filled_by(20, cell => {
    mm = F64(cell % 5 * 1000 + 500 - point.x_mm).hypot(F64(cell / 5 * 1000 + 500 - point.y_mm))
    heights[cell]
      + ((mm * 0.007 * 40.0.to_radians().tan()).round().to_int() else panic("it's small"))
  })

  while received.sum() < kg {
    level = reached.map(cell => floors[cell] + received[cell]).min() else panic("one is reached")
    next = List
      .filled_by(20, cell => cell)
      .filter(cell => not reached.has(cell))
      .filter(
        cell => reached.any(
          other => (cell % 5 - other % 5).abs() + (cell / 5 - other / 5).abs() == 1
        )
      )
      .min_by(cell => floors[cell])

    if next is some(cell) and floors[cell] <= level + 1 {
      reached.push(cell)
    } else {
      lowest = reached.filter(cell => floors[cell] + received[cell] == level).sorted()
      count = min(kg - received.sum(), lowest.size)
      for n in 0..count { received[lowest[n * lowest.size / count]] += 1 }
    }
  }

  received
}

type Height = Int where 0 <= it <= 30
type SmallLoad = Int where 1 <= it <= 500

test "a load ends up as if it were poured a kilogram at a time" (
  ground: [Height; 20],
  x: u16,
  y: u16,
  kg: SmallLoad,
) {
  heights = ground.map(height => Int(height))
  point = Point { x_mm: x % 5000, y_mm: y % 4000 }
  expect spread_over(pad_of(5, 4, 7, 40), heights, point, kg)
    == spread_by_kilograms(heights, point, kg)
}

type Density = Int where 1 <= it <= 8
type Repose = Int where 5 <= it <= 60
type ThinLoad = Int where 1 <= it <= 3000

// This says what's fair without the model, which shares the code's rule for ties.
test "loads in the middle of a pad fall alike on opposite sides" (
  kg_per_m3: Density,
  repose_degrees: Repose,
  loads: [ThinLoad; 2],
) {
  pad = pad_of(21, 21, kg_per_m3, repose_degrees)
  var heights = List.filled(441, 0)
  for kg in loads {
    received = spread_over(pad, heights, Point { x_mm: 10_500, y_mm: 10_500 }, kg)
    for cell, more in received { heights[cell] += more }

    // Each load's rounding can put a run of cells a kilogram ahead of its mirror image.
    for n in 1..=10 {
      expect (received.first_items(21 * n).sum() - received.last_items(21 * n).sum()).abs() <= 2
      for row in received.chunks(21) {
        expect (row.first_items(n).sum() - row.last_items(n).sum()).abs() <= 2
      }
    }
  }
}

type CellWidth = Int where 1 <= it <= 100_000
type AnyDensity = Int where 1 <= it <= 25_000
type AnyRepose = Int where 1 <= it <= 89
type AnyLoad = Int where 1 <= it <= 1_000_000_000

test "ore never rests steeper than its angle of repose, on any pad" (
  cell_mm: CellWidth,
  kg_per_m3: AnyDensity,
  repose_degrees: AnyRepose,
  ground: [u32; 20],
  tips: [(u32, u32, AnyLoad); 4],
) {
  pad = Pad.of(PileSpec { cells_x: 5, cells_y: 4, cell_mm, kg_per_m3, repose_degrees })
    else panic("the plan is valid")
  step_kg =
    (F64(cell_mm) / 1000.0).powi(3) * F64(kg_per_m3) * F64(repose_degrees).to_radians().tan()

  var heights = ground.map(height => Int(height))
  for (x, y, kg) in tips {
    point = Point { x_mm: x % (5 * cell_mm), y_mm: y % (4 * cell_mm) }
    received = spread_over(pad, heights, point, kg)
    for cell, more in received { heights[cell] += more }

    // Rounding the slope can add a kilogram, and so can dealing the last ones.
    for cell, more in received {
      if more == 0 { continue }
      pad.each_neighbor(cell, next => {
        expect F64(heights[cell] - heights[next]) <= step_kg + 2.0
      })
    }
  }
}
