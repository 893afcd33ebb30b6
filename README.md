# riverflow
Compresses modeled river currents so that the decoded flow never creates or loses water.

Rounding each flow separately leaves cells that don't balance. This package turns the flows into a stream function, which has one value for each corner of the grid, and rounds that instead. The flows are its differences, and those balance however it's rounded. Corners on banks, islands and the grid's rim are kept exactly, and those in marked habitat get a finer step. You can ask the packed bytes for any cell's current or any cross-section's discharge without decompressing them.

## Using it
Add it with `stet add PATH rivers/riverflow`, where PATH is this folder.

```stet
import rivers/riverflow { Cell, Corner, Model, Packed, Steps }

fn main() {
  // 1000 liters a second flow east around an island. Rows go from south to north.
  model = Model {
    terrain: [
      [:water, :water, :water, :habitat],
      [:water, :land, :water, :water],
      [:water, :water, :water, :water],
    ],
    eastward: [[300, 333, 333, 314, 300], [400, 0, 0, 262, 400], [300, 667, 667, 424, 300]],
    northward: [[0, 0, 0, 0], [-33, 0, 19, 14], [367, 0, -243, -124], [0, 0, 0, 0]],
  }

  bytes = riverflow.compress(model, Steps { water: 100, habitat: 10 })
  packed = Packed.open(bytes)

  current = packed.current(Cell { x: 3, y: 0 })
  Console.print("{current.west} in, {current.east} + {current.north} out")  // 310 in, 300 + 10 out

  // From the island, on your left as you look downstream, to the south rim on your right.
  Console.print("{packed.discharge(Corner { x: 1, y: 1 }, Corner { x: 1, y: 0 })}")  // 333

  Console.print("{packed.decompress().eastward[1]}")  // [400, 0, 0, 290, 400]
}
```

- `eastward[y][x]` is the flow across the west edge of cell (x, y), and `northward[y][x]` is the flow across its south edge. Corner (x, y) is its southwest corner. So `eastward` has one more column than `terrain`, and `northward` has one more row.
- Flows are whole numbers in any unit, and a discharge can be up to 10^17.
- Any flow or discharge is off by less than the `water` step, however long the cross-section is. Around a habitat cell, it's off by less than the `habitat` step, which can't be the larger of the two. Steps of 1 lose nothing.
- `compress` fails with a `Refusal`, such as "cell (35, 11) doesn't balance: inflow minus outflow is -5".
- `Packed.open` tests a checksum, and fails with `Damaged`. A query fails with `OutsideGrid` for a place that the grid doesn't have.
- Dry land packs very tightly, so for bytes that you don't trust, write `decompress(limit: BYTES)`.

examples/demo.stet draws a river with an island, and compares this package with rounding each flow. Build it with `stet build examples/demo.stet`, and run `tmp/demo`. The format is described at the top of container.stet, tiles.stet and cover.stet in format/. `compress` writes version 2. Files in version 1 still open, at their old speed, through format/version_1/.

## Size and speed
`compress` and `decompress` use all the cores, and spend most of their time reading or writing the model's memory. A query reads just its own corners, each as a small correction to a surface that's fitted to a tile of 16 by 16.

examples/study.stet times a study of 12 models, each of 8000 by 2000 cells, a quarter of them wet, with boulders and a rough bed. Each is compressed with steps of 100 and 10, asked for 200,000 currents and 100,000 discharges, and decompressed. On four cores of a shared server:

| Version | Compress | Open | Currents | Discharges | Decompress | In all | A packed model |
|-|-:|-:|-:|-:|-:|-:|-:|
| 2 | 72 ms | 8 ms | 46 ms | 25 ms | 84 ms | 235 ms | 2.97 MB |
| 1 | 1,063 ms | 4 ms | 2,186 ms | 1,712 ms | 593 ms | 5,560 ms | 2.78 MB |

On one core it takes 470 ms. An open `Packed` holds its bytes, and 32 more for each tile, which is 2 MB on this grid.

These are from examples/bench.stet, for smooth rivers on the same grid. Its flows would take 128 MB as 32-bit numbers, and a typical one is 10,000. All of these rivers are made up, and real ones may pack less well.

| Wet cells | Steps | Packed | Bits a wet cell | Compress | Decompress | Current | Discharge |
|-:|-|-:|-:|-:|-:|-:|-:|
| 1.5 million | 100 and 10 | 1.5 MB | 7.8 | 4.0 ms | 4.9 ms | 15 ns | 19 ns |
| 1.5 million | 1 and 1 | 2.7 MB | 14.6 | 4.2 ms | 5.5 ms | 32 ns | 33 ns |
| 13.5 million | 100 and 10 | 3.3 MB | 1.9 | 7.9 ms | 6.5 ms | 20 ns | 26 ns |
| 13.5 million | 1 and 1 | 9.8 MB | 5.8 | 8.9 ms | 7.2 ms | 22 ns | 28 ns |

A broad river packs best, since a tile with any water stores all its corners. Version 1 packed the narrower river above into half the size, and the demo's into a third. Where habitat is scattered, choose a water step that's a multiple of the habitat step.

## What's proved
- In every cell that `current` returns, inflow equals outflow exactly, whatever the bytes were.
- A cell that `compress` names as unbalanced, or as having water cross its bank, really has that fault.
- No bytes can make `open`, `current`, `discharge` or `decompress` panic, short of running out of memory.
- From a file in version 1, every cell that `decompress` returns balances.

## What's checked on every call
- `decompress` checks that no water crosses a bank. For version 1 it's proved that no leak gets past that check, and for version 2 that's only tested. `current` and `discharge` don't make the check, so a forged file with a right checksum could give them a leak.

## What's only tested
The tests use random and forged rivers, a plain version in tests/plain.tests, and grids of up to 16 million cells.
- From a file in version 2, every cell that `decompress` returns balances.
- `compress` refuses every model that has an unbalanced cell, or water crossing a bank.
- A sound model is accepted, and what `compress` writes can be read back, with no water crossing a bank.
- The discharge on each side of an island is unchanged.
- No flow or discharge is off by a step, and compressing a decoded model again loses nothing more.
- A query gives the same answer as decompressing does.
- Bytes that were damaged or cut short are refused.
