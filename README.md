# riverflow
Compresses modeled river currents so that the decoded flow never creates or loses water.

Rounding each flow separately leaves cells that don't balance. This package turns the flows into a stream function, which has one value for each corner of the grid, and rounds that instead. The flows are its differences, and those balance however it's rounded. Corners on banks, islands and the grid's rim are kept exactly, and those in marked habitat get a finer step. You can ask the packed bytes for any cell's current or any cross-section's discharge without decompressing them.

## Using it
Add it with `stet add PATH rivers/riverflow`, where PATH is this folder.

```stet
import rivers/riverflow { Cell, Corner, Model, Packed, Steps }

fn main() {
  // 1000 liters a second flow east around an island. Rows go from south to north.
  model = Model {
    terrain: [
      [:water, :water, :water, :habitat],
      [:water, :land, :water, :water],
      [:water, :water, :water, :water],
    ],
    eastward: [[300, 333, 333, 314, 300], [400, 0, 0, 262, 400], [300, 667, 667, 424, 300]],
    northward: [[0, 0, 0, 0], [-33, 0, 19, 14], [367, 0, -243, -124], [0, 0, 0, 0]],
  }

  bytes = riverflow.compress(model, Steps { water: 100, habitat: 10 })
  packed = Packed.open(bytes)

  current = packed.current(Cell { x: 3, y: 0 })
  Console.print("{current.west} in, {current.east} + {current.north} out")  // 310 in, 300 + 10 out

  // From the island, on your left as you look downstream, to the south rim on your right.
  Console.print("{packed.discharge(Corner { x: 1, y: 1 }, Corner { x: 1, y: 0 })}")  // 333

  Console.print("{packed.decompress().eastward[1]}")  // [400, 0, 0, 290, 400]
}
```

- `eastward[y][x]` is the flow across the west edge of cell (x, y), and `northward[y][x]` is the flow across its south edge. Corner (x, y) is its southwest corner. So `eastward` has one more column than `terrain`, and `northward` has one more row.
- Flows are whole numbers in any unit, and a discharge can be up to 10^17.
- Any flow or discharge is off by less than the `water` step, however long the cross-section is. Around a habitat cell, it's off by less than the `habitat` step, which can't be the larger of the two. Steps of 1 lose nothing.
- `compress` fails with a `Refusal`, such as "cell (35, 11) doesn't balance: inflow minus outflow is -5".
- `Packed.open` tests a checksum and checks that no water crosses a bank, and fails with `Damaged`. A query fails with `OutsideGrid` for a place that the grid doesn't have.
- Dry land packs very tightly, so for bytes that you don't trust, write `Packed.open(bytes, limit: BYTES)` and `decompress(limit: BYTES)`. Each fails with `OverLimit` if its result would take more memory than that. While they work, they may allocate up to four times the limit, and 10 KB more.

examples/demo.stet draws a river with an island, and compares this package with rounding each flow. Build it with `stet build examples/demo.stet`, and run `tmp/demo`. The format is described at the top of container.stet, directory.stet, tiles.stet and cover.stet in format/. `compress` writes version 2. Files in version 1 still open, and answer at their old speed, through format/version_1/.

## Size and speed
`compress` and `decompress` use all the cores, and spend most of their time reading or writing the model's memory. A query reads just its own corners, each as a small correction to a surface that's fitted to a tile of 16 by 16.

examples/study.stet times a study of 12 models, each of 8000 by 2000 cells, a quarter of them wet, with boulders and a rough bed. Each is compressed with steps of 100 and 10, asked for 200,000 currents and 100,000 discharges, and decompressed. On four cores of a shared server:

| Version | Compress | Open | Currents | Discharges | Decompress | In all | A packed model |
|-|-:|-:|-:|-:|-:|-:|-:|
| 2 | 72 ms | 8 ms | 46 ms | 25 ms | 84 ms | 235 ms | 2.97 MB |
| 1 | 1,063 ms | 4 ms | 2,186 ms | 1,712 ms | 593 ms | 5,560 ms | 2.78 MB |

On one core it takes 470 ms. An open `Packed` holds its bytes, and 32 more for each tile, which is 2 MB on this grid.

That was timed before `open` checked the banks. On a machine half as fast, the check took the study's opening from 23 ms to 37, and its total from 525 to 535. It took the opening of one such model in version 1 from 0.5 ms to 12.

These are from examples/bench.stet, for smooth rivers on the same grid. Its flows would take 128 MB as 32-bit numbers, and a typical one is 10,000. All of these rivers are made up, and real ones may pack less well.

| Wet cells | Steps | Packed | Bits a wet cell | Compress | Decompress | Current | Discharge |
|-:|-|-:|-:|-:|-:|-:|-:|
| 1.5 million | 100 and 10 | 1.5 MB | 7.8 | 4.0 ms | 4.9 ms | 15 ns | 19 ns |
| 1.5 million | 1 and 1 | 2.7 MB | 14.6 | 4.2 ms | 5.5 ms | 32 ns | 33 ns |
| 13.5 million | 100 and 10 | 3.3 MB | 1.9 | 7.9 ms | 6.5 ms | 20 ns | 26 ns |
| 13.5 million | 1 and 1 | 9.8 MB | 5.8 | 8.9 ms | 7.2 ms | 22 ns | 28 ns |

A broad river packs best, since a tile with any water stores all its corners. Version 1 packed the narrower river above into half the size, and the demo's into a third. Where habitat is scattered, choose a water step that's a multiple of the habitat step. With steps such as 100 and 7, a tile that has both kinds of water takes about as much room as with steps of 1.

## What's proved
The claims are in riverflow.stet and laws.stet. They're about the tuned code itself, from the model to the bytes and back. Their lemmas are in the folders called proofs/.

Of any model and any steps:
- `compress` accepts a model if, and only if, it has the right shape, every cell balances, no water crosses a bank, and no flow, nor any discharge from corner (0, 0), is over 10^17.
- The cell that it names really has that fault, and is the first that has any. The surplus that it gives is right. A discharge that's too large is only reported if nothing else is wrong.

Of any bytes that `compress` returns:
- Unless it's over a limit of yours, they open, answer every query inside the grid, and decompress to a model with the same terrain.
- The discharge between any two corners on land or on the rim is exactly what it was. So each side of an island carries what it did.
- No flow or discharge is off by as much as the water step. Around a habitat cell, or between two corners that touch habitat, none is off by as much as the habitat step.

Of any file in version 2, even a forged one:
- `current` never gives a flow to a cell that the file says is land.
- If it decompresses, then every current and every discharge is the decompressed model's.

Of any bytes at all:
- In every cell that `decompress` returns, inflow equals outflow exactly, and no water crosses a bank. Every cell that `current` returns balances.
- `decompress` never returns a model whose rows take more than your limit.
- They only open if their checksum is right.
- They can't make `open`, `current`, `discharge` or `decompress` panic.

The proofs stop at calls that don't return, as when memory runs out. Only `open` is proved to come to an end. `compress` has two panics that aren't ruled out, for over 2^56 tiles or bytes.

## What's checked on every call
- `open` checks every bank, which is why a forged file can't leak. For version 2 it's proved that the check misses no leak, and that it passes whatever `compress` writes. For version 1, `decompress` checks them again, and that's the check that's proved.
- A query or `decompress` checks that the levels which it reads are in range. So a forged file may open, and then fail with `Damaged` for only some of its corners.

## What's only tested
The tests use random and forged rivers, a plain version in tests/plain.tests, and grids of up to 16 million cells. test/forged.stet changes each bit of three files in turn. slow/wide.stet, which is run by hand, times rows of 64 million cells.
- Files that earlier versions wrote still open, and give the same answers. The proofs only tie the reader to today's writer, so three such files are kept in tests/.
- In version 1, `open` misses no leak, and a query gives the same answer as decompressing does.
- Bytes that were damaged or cut short are refused.
- The memory that `open` and `decompress` allocate stays within four times their limit.
- The packed sizes of four large rivers stay within about 5% of what they are.
- The same model gives the same bytes, and compressing a decoded model again loses nothing more. It's refused, though, if rounding took it past 10^17.
