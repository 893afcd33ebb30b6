# riverflow
Compresses modeled river currents so that the decoded flow never creates or loses water.

Rounding each flow separately leaves cells that don't balance. This package turns the flows into a stream function, which has one value for each corner of the grid, and rounds that instead. The flows are its differences, and those balance however it's rounded. Corners on banks, islands and the grid's rim are kept exactly, and those in marked habitat get a finer step. You can ask the packed bytes for any cell's current or any cross-section's discharge without decompressing them.

## Using it
Add it with `stet add PATH rivers/riverflow`, where PATH is this folder.

```stet
import rivers/riverflow { Cell, Corner, Model, Packed, Steps }

fn main() {
  // 1000 liters a second flow east around an island. Rows go from south to north.
  model = Model {
    terrain: [
      [:water, :water, :water, :habitat],
      [:water, :land, :water, :water],
      [:water, :water, :water, :water],
    ],
    eastward: [[300, 333, 333, 314, 300], [400, 0, 0, 262, 400], [300, 667, 667, 424, 300]],
    northward: [[0, 0, 0, 0], [-33, 0, 19, 14], [367, 0, -243, -124], [0, 0, 0, 0]],
  }

  bytes = riverflow.compress(model, Steps { water: 100, habitat: 10 })
  packed = Packed.open(bytes)

  current = packed.current(Cell { x: 3, y: 0 })
  Console.print("{current.west} in, {current.east} + {current.north} out")  // 310 in, 300 + 10 out

  // From the island, on your left as you look downstream, to the south rim on your right.
  Console.print("{packed.discharge(Corner { x: 1, y: 1 }, Corner { x: 1, y: 0 })}")  // 333

  Console.print("{packed.decompress().eastward[1]}")  // [400, 0, 0, 290, 400]
}
```

- `eastward[y][x]` is the flow across the west edge of cell (x, y), and `northward[y][x]` is the flow across its south edge. Corner (x, y) is its southwest corner. So `eastward` has one more column than `terrain`, and `northward` has one more row.
- Flows are whole numbers in any unit, and a discharge can be up to 10^17.
- Any flow or discharge is off by less than the `water` step, however long the cross-section is. Around a habitat cell, it's off by less than the `habitat` step, which can't be the larger of the two. Steps of 1 lose nothing.
- `compress` fails with a `Refusal`, such as "cell (35, 11) doesn't balance: inflow minus outflow is -5".
- `Packed.open` tests a checksum, and fails with `Damaged`. A query fails with `OutsideGrid` for a place that the grid doesn't have.
- Dry land packs very tightly, so for bytes that you don't trust, write `decompress(limit: BYTES)`.

examples/demo.stet draws a river with an island, and compares this package with rounding each flow. Build it with `stet build examples/demo.stet`, and run `tmp/demo`. The format is described at the top of each file in format/, starting with container.stet.

## Size and speed
These are from examples/bench.stet, on one core of a shared server. Each river is made up, on a grid of 8000 by 2000 cells whose flows would take 128 MB as 32-bit numbers. A typical flow is 10,000. A rougher flow will pack less well.

| Wet cells | Steps | Packed | Bits a wet cell | Compress | Decompress | Current | Discharge |
|-:|-|-:|-:|-:|-:|-:|-:|
| 1.5 million | 100 and 10 | 0.65 MB | 3.5 | 89 ms | 65 ms | 1.3 µs | 2.1 µs |
| 1.5 million | 1 and 1 | 1.3 MB | 6.9 | 89 ms | 67 ms | 1.3 µs | 2.2 µs |
| 13.5 million | 100 and 10 | 3.5 MB | 2.1 | 229 ms | 121 ms | 1.0 µs | 1.7 µs |
| 13.5 million | 1 and 1 | 6.0 MB | 3.6 | 235 ms | 123 ms | 1.1 µs | 1.8 µs |

Opening any of them takes under a millisecond. A query decodes just the tiles of 16 by 16 corners that it needs.

## What's proved
- In every cell that `current` or `decompress` returns, inflow equals outflow exactly, whatever the bytes were.
- `compress` never accepts a model that has an unbalanced cell, or water crossing a bank. A cell that it names for either fault really has that fault.
- No bytes can make `open`, `current`, `discharge` or `decompress` panic, short of running out of memory.

## What's checked on every call
- `decompress` checks that no water crosses a bank, and it's proved that no model gets past that check with a leak. `current` and `discharge` don't make that check, so a forged file with a right checksum could give them one.

## What's only tested
The tests use random rivers, a plain version in tests/plain.tests, and grids of up to 4 million cells.
- A sound model is accepted, and what `compress` writes can be read back, with no water crossing a bank.
- The discharge on each side of an island is unchanged.
- No flow or discharge is off by a step, and compressing a decoded model again loses nothing more.
- A query gives the same answer as decompressing does.
- Bytes that were damaged or cut short are refused.
