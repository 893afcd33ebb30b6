// Compresses a small river with an island, and shows what was kept.

import riverflow { Cell, Corner, Model, Packed, Refusal, Steps }
import ../support/meander { Meander }

fn main() {
  var model = Meander { width: 72, height: 26, breadth: 18, discharge: 48_271 }.model()
  draw(model)

  steps = Steps { water: 100, habitat: 10 }
  bytes = riverflow.compress(model, steps)
  flow_count = (model.eastward + model.northward).sum(row => row.size)
  Console.print("{flow_count} flows in liters a second, and the map, take {bytes.size} bytes.")

  packed = Packed.open(bytes)
  Console.print("\nCells that gain or lose water")
  Console.print("  if each flow is rounded: {count_leaks(round_each(model, steps.water))}")
  Console.print("  with riverflow: {count_leaks(packed.decompress())}")

  x = 36
  (south_bank, island, north_bank) = (0, 17, 26)
  for (side, left, right) in [("north", north_bank, island), ("south", island, south_bank)] {
    Console.print("\nDischarge {side} of the island")
    Console.print("  modeled: {model.eastward[right..left].sum(row => row[x])}")
    Console.print("  decoded: {packed.discharge(Corner { x, y: left }, Corner { x, y: right })}")
  }

  for y in [11, 23] {
    Console.print("\nFlow into cell ({x}, {y}) from the west, in {model.terrain[y][x].name}")
    Console.print("  modeled: {model.eastward[y][x]}")
    Console.print("  decoded: {packed.current(Cell { x, y }).west}")
  }

  model.eastward[11][x] += 5
  _ = riverflow.compress(model, steps) catch Refusal(reason) {
    Console.print("\nWith one flow mistyped, the model is refused\n  {reason}")
  }
}

fn draw(model: Model) {
  for row in reverse model.terrain {
    var line = ""
    for cell in row {
      line.push(match cell {
        :land => '#'
        :water => ' '
        :habitat => '.'
      })
    }

    Console.print(line)
  }

  Console.print("(# is land, and . is habitat)\n")
}

fn round_each(take model: Model, step: Int) -> Model {
  round_rows(edit model.eastward, step)
  round_rows(edit model.northward, step)
  model
}

fn round_rows(edit rows: List<List<Int>>, step: Int) {
  for edit row in rows {
    for edit flow in row { flow = (flow + step / 2).floor_div(step) * step }
  }
}

fn count_leaks(model: Model) -> Int {
  var leaks = 0
  for y in 0..model.height() {
    for x in 0..model.width() {
      inflow = model.eastward[y][x] + model.northward[y][x]
      outflow = model.eastward[y][x + 1] + model.northward[y + 1][x]
      leaks += Int(inflow != outflow)
    }
  }

  leaks
}
