// Times a whole study, in which one reach with a rough bed is modeled at 12 discharges. Each model
// is compressed, opened, queried and decompressed. Making the models isn't timed.

import random
import riverflow { Cell, Corner, Model, Packed, Steps }
import ../support/meander { Meander }

const model_count = 12
const breadth = 550
const current_count = 200_000
const section_count = 100_000
const patch_side = 20

data Section { left: Corner, right: Corner }
type Call = compress | open | current | discharge | decompress

fn main() {
  var spent = Call.all.map(_ => 0s), size = 0, wet = 0, answers = 0
  for number in 0..model_count {
    flow = 7250 + 500 * number
    model = Meander {
      width: 8000,
      height: 2000,
      breadth,
      discharge: flow * breadth,
      roughness: flow * 3 / 100,
    }.model()

    wet += model.terrain.sum(row => row.count(cell => cell is not :land))
    (cells, sections) = (cells_to_ask(model), sections_to_ask(model))

    steps = Steps { water: 100, habitat: 10 }
    bytes = timed(edit spent, :compress, () => riverflow.compress(model, steps))
    packed = timed(edit spent, :open, () => Packed.open(bytes))
    answers += timed(edit spent, :current, () => cells.sum(cell => {
      current = packed.current(cell)
      current.west + 2 * current.south + 3 * current.east
    }))

    answers += timed(edit spent, :discharge, () => {
      sections.sum(section => packed.discharge(section.left, section.right))
    })

    decoded = timed(edit spent, :decompress, () => packed.decompress())
    answers += decoded.eastward.sum(row => row.sum(flow_in => flow_in.abs()))
    size += bytes.size
  }

  for call in Call.all { report(call.name, spent[Int(call)]) }
  report("total", spent.sum())
  bits = (8.0 * F64(size) / F64(wet)).to_fixed(2)
  Console.print("{wet / model_count} wet cells a model, in {size / model_count} bytes")
  Console.print("{bits} bits a wet cell, and the answers add up to {answers}")
}

fn timed<T: Owned, E>(edit spent: [Duration], call: Call, work: fn() -> T fails E) -> T fails E {
  start = Clock.monotonic()
  answer = work()
  spent[Int(call)] += Clock.monotonic() - start
  answer
}

fn report(name: Str, time: Duration) {
  Console.print("{name.pad_end(10)} {(F64(time.micros()) / 1000.0).to_fixed(1).pad_start(8)} ms")
}

// Half are scattered, and half are taken one by one through patches of habitat.
fn cells_to_ask(model: Model) -> List<Cell> {
  var rng = random.new(2)
  var cells = List.filled_by(current_count / 2, _ => wet_cell(model, edit rng))
  while cells.size < current_count {
    first = wet_cell(model, edit rng)
    if model.terrain[first.y][first.x] is not :habitat { continue }
    for y in first.y..min(first.y + patch_side, model.height()) {
      for x in first.x..min(first.x + patch_side, model.width()) {
        if model.terrain[y][x] is :habitat { cells.push(Cell { x, y }) }
      }
    }
  }

  cells.truncate(current_count)
  cells
}

// Each starts on land to the south. Half end on land to the north, and half in open water.
fn sections_to_ask(model: Model) -> List<Section> {
  var rng = random.new(3)
  List.filled_by(section_count, number => {
    Cell { x, y } = wet_cell(model, edit rng)
    var south = y, north = y + 1
    while south > 0 and model.terrain[south - 1][x] is not :land { south -= 1 }
    if number < section_count / 2 {
      while north < model.height() and model.terrain[north][x] is not :land { north += 1 }
    }

    Section { left: Corner { x, y: north }, right: Corner { x, y: south } }
  })
}

fn wet_cell(model: Model, edit rng: random.Rng) -> Cell {
  loop {
    (x, y) = (rng.below(model.width()), rng.below(model.height()))
    if model.terrain[y][x] is not :land { return Cell { x, y } }
  }
}
