// Times each call on rivers of 16 million cells, and reports how small they pack, as quick files
// and as small ones.

import random
import riverflow { Cell, Corner, Model, Packed, Preference, Sheet, Steps }
import ../support/meander { Meander }

const query_count = 200_000
const sheet_count = 200
const sheet_side = 200

fn main() {
  for breadth in [200, 1800] {
    // The mean flow across an edge is 10,000.
    model = Meander { width: 8000, height: 2000, breadth, discharge: 10_000 * breadth }.model()
    wet = model.terrain.sum(row => row.count(cell => cell is not :land))
    Console.print("A river {breadth} cells across, with {wet.with_commas()} wet cells")
    for (water, habitat) in [(100, 10), (1, 1)] {
      for prefer in Preference.all { measure(model, wet, Steps { water, habitat }, prefer) }
    }
  }
}

fn measure(model: Model, wet: Int, steps: Steps, prefer: Preference) {
  bytes = riverflow.compress(model, steps, prefer)
  bits = (8.0 * F64(bytes.size) / F64(wet)).to_fixed(2)
  size = "{bytes.size} bytes, {bits} bits a wet cell"
  Console.print("  {prefer.name}, steps {steps.water} and {steps.habitat}: {size}")

  packed = Packed.open(bytes)
  cells = wet_cells(model)
  time("compress", 1, () => riverflow.compress(model, steps, prefer).size)
  time("open", 1, () => Packed.open(bytes).width())
  time("decompress", 1, () => packed.decompress().eastward[1000].sum())
  time("sheet", sheet_count, () => {
    cells[..sheet_count].sum(cell => packed.decompress_sheet(sheet_of(cell)).eastward[0][0])
  })

  time("current", query_count, () => cells.sum(cell => packed.current(cell).west))
  time("discharge", query_count / 2, () => {
    var total = 0
    for pair in cells.chunks(2) {
      total += packed.discharge(corner_of(pair[0]), corner_of(pair[1]))
    }

    total
  })
}

// Queries on dry land would be quicker, and so would flatter the result.
fn wet_cells(model: Model) -> List<Cell> {
  var rng = random.new(1), cells = List<Cell>()
  while cells.size < query_count {
    (x, y) = (rng.below(model.width()), rng.below(model.height()))
    if model.terrain[y][x] is not :land { cells.push(Cell { x, y }) }
  }

  cells
}

fn corner_of(cell: Cell) -> Corner { Corner { x: cell.x, y: cell.y } }

// The grid is a whole number of sheets each way.
fn sheet_of(cell: Cell) -> Sheet {
  southwest = Cell { x: cell.x - cell.x % sheet_side, y: cell.y - cell.y % sheet_side }
  Sheet { southwest, width: sheet_side, height: sheet_side }
}

// Prints the best of five runs. It prints the answer too, so that the work can't be optimized away.
fn time<E>(name: Str, calls: Int, work: fn() -> Int fails E) fails E {
  var best = 24h, answer = 0
  for _ in 0..5 {
    start = Clock.monotonic()
    answer = work()
    best = min(best, Clock.monotonic() - start)
  }

  micros = (F64(best.micros()) / F64(calls)).to_fixed(3)
  Console.print("    {name.pad_end(10)} {micros.pad_start(10)} us  ({answer})")
}
