# riverflow
Compresses modeled river currents so that the decoded flow never creates or loses water.

Rounding each flow separately leaves cells that don't balance. This package turns the flows into a stream function, which has one value for each corner of the grid, and rounds that instead. The flows are its differences, and those balance however it's rounded. Corners on banks, islands and the grid's rim are kept exactly, and those in marked habitat get a finer step. You can ask the packed bytes for any cell's current or any cross-section's discharge without decompressing them.

## Using it
Add it with `stet add PATH rivers/riverflow`, where PATH is this folder.

```stet
import rivers/riverflow { Cell, Corner, Model, Packed, Steps }

fn main() {
  // 1000 liters a second flow east around an island. Rows go from south to north.
  model = Model {
    terrain: [
      [:water, :water, :water, :habitat],
      [:water, :land, :water, :water],
      [:water, :water, :water, :water],
    ],
    eastward: [[300, 333, 333, 314, 300], [400, 0, 0, 262, 400], [300, 667, 667, 424, 300]],
    northward: [[0, 0, 0, 0], [-33, 0, 19, 14], [367, 0, -243, -124], [0, 0, 0, 0]],
  }

  bytes = riverflow.compress(model, Steps { water: 100, habitat: 10 })
  packed = Packed.open(bytes)

  current = packed.current(Cell { x: 3, y: 0 })
  Console.print("{current.west} in, {current.east} + {current.north} out")  // 310 in, 300 + 10 out

  // From the island, on your left as you look downstream, to the south rim on your right.
  Console.print("{packed.discharge(Corner { x: 1, y: 1 }, Corner { x: 1, y: 0 })}")  // 333

  Console.print("{packed.decompress().eastward[1]}")  // [400, 0, 0, 290, 400]
}
```

- `eastward[y][x]` is the flow across the west edge of cell (x, y), and `northward[y][x]` is the flow across its south edge. Corner (x, y) is its southwest corner. So `eastward` has one more column than `terrain`, and `northward` has one more row.
- Flows are whole numbers in any unit, and a discharge can be up to 10^17.
- Any flow or discharge is off by less than the `water` step, however long the cross-section is. Around a habitat cell, it's off by less than the `habitat` step, which can't be the larger of the two. Steps of 1 lose nothing.
- Rounding can set still water moving. Even a still pond that's cut off from the river may gain an eddy of up to half a step, so mark slack water that matters as habitat.
- `compress` fails with a `Refusal`, such as "cell (35, 11) doesn't balance: inflow minus outflow is -5". A solver's flows usually have to be balanced first, as below.
- `Packed.open` tests a checksum and checks that no water crosses a bank, and fails with `Damaged`. A query fails with `OutsideGrid` for a place that the grid doesn't have.
- Dry land packs very tightly, so for bytes that you don't trust, write `Packed.open(bytes, limit: BYTES)` and `decompress(limit: BYTES)`. Each fails with `OverLimit` if its result would take more memory than that. While they work, they may allocate up to four times the limit, and 10 KB more.

examples/demo.stet draws a river with an island, and compares this package with rounding each flow. Build it with `stet build examples/demo.stet`, and run `tmp/demo`. The format is described at the top of container.stet, directory.stet, tiles.stet and cover.stet in format/. Those are for version 2, and version 1 is in format/version_1/.

## One map sheet
`decompress_sheet` decodes one rectangle of an open file, whether that's quick, small or from an earlier version. It returns a model whose cell (0, 0) is the sheet's southwest cell:

```stet
import rivers/riverflow { Cell, Model, Packed, Sheet, Steps }

fn main() {
  ditch = Model {
    terrain: [[:water, :water, :habitat]],
    eastward: [[250, 250, 250, 250]],
    northward: [[0, 0, 0], [0, 0, 0]],
  }

  packed = Packed.open(riverflow.compress(ditch, Steps { water: 100, habitat: 10 }))

  // This sheet hangs over the grid's south rim by one row.
  sheet = Sheet { southwest: Cell { x: 1, y: -1 }, width: 2, height: 2 }
  site = packed.decompress_sheet(sheet, limit: 1_000_000)
  Console.print("{site.eastward}")  // [[0, 0, 0], [250, 250, 250]]
}
```

Each of the grid's cells on the sheet has the terrain and the four flows that `decompress` gives it, and the overhang is dry land. The `limit` is optional. It's on the sheet's model, overhang included, which takes (17 × width + 80) × height + 8 × width + 24 bytes. That's 697,624 for 200 by 200. While it works, the call may allocate up to twice as much.

It gives the first of these refusals that applies. Those that start with a colon are each a `SheetRefusal`.
1. `:empty`: the width or the height is under 1.
2. `:off_grid`: the sheet has none of the grid's cells.
3. `:too_many_cells`: it has over 2^122 cells, which is too many for `OverLimit` to count their bytes.
4. `OverLimit`: its model would take more than the limit.
5. `Damaged`: the file is forged, and a tile that the sheet needs can't be read.
6. `:flooded_overhang`: water crosses the rim between one of the sheet's cells and its overhang, as in "water crosses the grid's rim at cell (4, 0), where the sheet's overhang would be dry land". The cell is in the overhang, and has the grid's x and y.

So **a sheet can't hang over a river's inlet or outlet,** since its model would create or lose water there. Trim it to end at that rim, and it's given.

To mail one site, compress its sheet with the file's steps, which `packed.steps()` gives. The new file decodes to exactly that sheet, quick or small, unless it's refused as too large. `compress` tells a sheet by its flows alone, so any model that could be one is kept exactly, as a few tiny ones are. That check uses one core, and reads the whole of a sheet. It gives up on a solver's river at once.

Time and memory depend on the sheet, and not on the grid. In examples/bench.stet, a sheet of 200 by 200 from a grid of 8000 by 2000 takes about 0.3 ms from a quick file, and 0.5 ms from a small one. On the same machine, `decompress` takes 15 ms, and 100 to 200 ms. A sheet uses one core, and one as large as that grid takes 210 to 250 ms, so use `decompress` for the whole river.

## From a solver's flows to a file
Rounding a solver's flows to whole numbers leaves many cells off by one or two. `balance` mends that, without changing any flow by more than a tolerance of 0 to 10^17. So round, balance, and then compress:

```stet
import rivers/riverflow { Balanced, Leak, Model, Steps }

// Takes cubic meters a second, and returns whole liters a second.
fn in_liters(rows: List<List<F64>>) -> List<List<Int>> {
  rows.map(row => row.map(flow => (1000.0 * flow).round().to_int() else panic("not a flow")))
}

fn main() {
  // These round to 100, 101, 99 and 100, which `compress` would refuse.
  given = Model {
    terrain: [[:land, :land, :land], [:water, :water, :water], [:land, :land, :land]],
    eastward: in_liters([List.filled(4, 0.0), [0.1, 0.1006, 0.0994, 0.1], List.filled(4, 0.0)]),
    northward: in_liters(List.filled(4, List.filled(3, 0.0))),
  }

  Balanced { model, report } = riverflow.balance(given, tolerance: 1) catch Leak(leak) {
    Log.line("{leak}")
    return
  }

  Console.print("{report}")  // Report { flows_changed: 2, largest_change: 1, rim_change: 0 }
  bytes = riverflow.compress(model, Steps { water: 100, habitat: 10 })
  Console.print("the file takes {bytes.size} bytes")
}
```

The balanced model has the same terrain, and each flow across an edge of a land cell is 0. A body of water with no fault in it or on its banks is unchanged. The rim change, which is the sum of the sizes of the changes to flows across the rim, is the least that the tolerance allows. The report's other two numbers needn't be the least.

### Which flows change
Lone wrong flows are put back where they are. That is, take a body of water with no flow across its banks. Suppose that each cell in it that's off shares an edge with exactly one that's off by the opposite amount, and that amount is within the tolerance. Then only the flow between each such pair changes.

In any other body, the flows can't always show which of them is wrong, and the changes may go anywhere. So **balancing can weaken or reverse a narrow side channel,** even one that had no fault, and a file then keeps that split exactly. Check any such channel that matters, if its flows aren't much larger than the tolerance.

### Choosing a tolerance
Start with 1. That's always enough if the solver's own flows balance exactly and keep off the land, and each was rounded up or down. If the solver stops short of that, add how far one of its flows may be from a balanced answer, in your units, rounded up.

Use no more than you can explain, since a real leak that the tolerance covers is taken for noise. A tolerance of t can hide a leak of 4t in one cell, or of t for each open edge of a larger patch. A large rim change is a sign of one. To tell smaller leaks from rounding, use a smaller unit.

### How far the file is from the given flows
Wherever this page calls a file's discharge exact, it's now the balanced model's, and not the given one. With a tolerance of t:
- A flow in the file is off by less than t plus its step. Across the rim, it's off by at most t.
- For a cross-section that follows n edges, the discharge is off from the sum of the given flows across them by less than n × t plus the water step. Between corners on land or the rim, it's off by at most n × t. So this error can grow with the cross-section's length, and water can shift from one side of an island to the other.

The report's largest change can stand in for t.

### Refusals
`balance` gives the first of these that applies. The third is a `Leak`, and the others are each a `Refusal`.
1. The model has the wrong shape.
2. A cell has a flow over 10^17, or is land and has a flow larger than the tolerance.
3. There's a leak that the tolerance can't cover, as in "the water around cell (0, 1) can't be balanced: inflow minus outflow is -3 (cells: 3, open edges: 2)". Its `cells` are a patch of water, and `open_edges` counts the edges that lead out of that, to other water or across the rim. The `surplus` across those is more in size than the tolerance times their number. Look first at `worst_cell`, whose own surplus is furthest in the same direction.
4. The balanced model that was found has a flow, or a discharge from corner (0, 0), of over 10^17. It's refused as `compress` would refuse it, even if another balanced model is under that limit.

### Times
`balance` uses one core. These are from test/noisy.stet and slow/seepage.stet, on a machine half as fast as the one for the tables below. All but the ditch are grids of 8000 by 2000 with rounded flows, and a tolerance of 1.

| Model | Wet cells | Answer | Time |
|-|-:|-|-:|
| A straight river, with 980,694 cells off | 4 million | balanced | 2.5 s |
| The same, with a pump | 4 million | a leak | 0.6 s |
| The same, with seepage all along it | 4 million | a leak | 3.4 s |
| The same, with seepage that returns far downstream | 4 million | balanced | 5.8 s |
| A winding river with islands and boulders | 4 million | balanced | 7 to 9 s |
| A lake | 16 million | balanced | 5 to 6.5 s |
| A ditch one cell across, with a tolerance of 2000 | 4 million | balanced | 3.4 s |

The first of those takes 270 MB, and a program that balances it peaks at 1.2 GB.

A solver that stops short leaves a smooth error, and mending that changes nearly every flow a little. These are from test/smooth.stet and slow/smooth_errors.stet, on the same machine. The tolerance is 1 more than the error, unless another is given.

| Model | Wet cells | Error | With it | With none |
|-|-:|-|-:|-:|
| A lake | 16 million | 2, 10 or 100, and none at the rim | 4.4 to 5.6 s | 2.2 s |
| | | 100, with a tolerance of 10,000 | 5.7 s | 2.2 s |
| | | 3 to 110,000, across the rim too | 7.5 to 20 s | 2.7 s |
| A winding river | 4 million | 3 to 890,000, across the rim too | 2.8 to 6.5 s | 1.7 s |
| A creek 40 cells across | 3.7 million | 1 to 75, across the rim too | 3.6 to 7 s | 1.2 s |

These are known to be slow still:
- A long, narrow river with a smooth error of hundreds or more, and a tolerance that's only just enough. With an error of 681 and a tolerance of 682, that creek takes 11 to 20 s. A tolerance of 750 brings it down to 3 to 7 s.
- Noise with no pattern that needs all of the tolerance. Random errors of up to 1, or up to 50, take 10 to 30 s for 4 million wet cells, with a tolerance of the same size. Rounding noise on a winding river takes about two minutes on a grid of 12,000 by 12,000, a quarter of it wet.
- A smooth error whose cells are off by over 10^15 in all, which can take minutes on a lake.

## Quick files and small ones
`compress` writes a quick file unless you ask for a small one, as you might to mail it or keep it:

```stet
bytes = riverflow.compress(model, Steps { water: 100, habitat: 10 }, prefer: :small)
```

The choice changes only size and speed, and whoever opens the file needn't know it. A quick file is in version 2 of the format. For a small one, `compress` writes version 1 as well, and returns that if it's smaller. So a small file is never larger than the quick one. Nor is it larger than what version 1 wrote, except that a sheet which version 1 would have rounded again may take a little more.

## Size and speed
For a quick file, `compress` and `decompress` use all the cores, and spend most of their time reading or writing the model's memory. A query reads just its own corners, each as a small correction to a surface that's fitted to a tile of 16 by 16. A small file is written on all the cores too. If it's in version 1, `decompress` uses one core, and a query decodes the tiles that have its corners, which are four at most.

examples/study.stet times a study of 12 models, each of 8000 by 2000 cells, a quarter of them wet, with boulders and a rough bed. Each is compressed with steps of 100 and 10, asked for 200,000 currents and 100,000 discharges, and decompressed. On four cores of a shared server:

| Version | Compress | Open | Currents | Discharges | Decompress | In all | A packed model |
|-|-:|-:|-:|-:|-:|-:|-:|
| 2, quick | 72 ms | 8 ms | 46 ms | 25 ms | 84 ms | 235 ms | 2.97 MB |
| 1, as released | 1,063 ms | 4 ms | 2,186 ms | 1,712 ms | 593 ms | 5,560 ms | 2.78 MB |

On one core it takes 470 ms. An open `Packed` holds its bytes, and 32 more for each tile, which is 2 MB on this grid.

That was timed before `open` checked the banks. On a machine half as fast, the check took the study's opening from 23 ms to 37, and its total from 525 to 535. It took the opening of one such model in version 1 from 0.5 ms to 12.

These are from examples/bench.stet, for smooth rivers on the same grid. Its flows would take 128 MB as 32-bit numbers, and a typical one is 10,000. All of these rivers are made up, and real ones may pack less well.

| Wet cells | Steps | Choice | Packed | Bits a wet cell | Compress | Open | Decompress | Current | Discharge |
|-:|-|-|-:|-:|-:|-:|-:|-:|-:|
| 1.5 million | 100 and 10 | quick | 1.5 MB | 7.8 | 4.4 ms | 0.8 ms | 5.2 ms | 16 ns | 20 ns |
| | | small | 0.67 MB | 3.6 | 10 ms | 1.9 ms | 35 ms | 720 ns | 1,220 ns |
| 1.5 million | 1 and 1 | quick | 2.7 MB | 14.6 | 4.9 ms | 1.3 ms | 5.2 ms | 33 ns | 33 ns |
| | | small | 1.3 MB | 7.0 | 11 ms | 2.0 ms | 36 ms | 770 ns | 1,300 ns |
| 13.5 million | 100 and 10 | quick | 3.3 MB | 1.9 | 7.8 ms | 1.9 ms | 7.1 ms | 22 ns | 27 ns |
| | | small | the same file | 1.9 | 46 ms | 1.5 ms | 6.9 ms | 24 ns | 30 ns |
| 13.5 million | 1 and 1 | quick | 9.8 MB | 5.8 | 9.2 ms | 2.5 ms | 9.1 ms | 40 ns | 45 ns |
| | | small | 6.0 MB | 3.6 | 50 ms | 2.8 ms | 67 ms | 740 ns | 1,210 ns |

On one core, those small files take 31 to 157 ms to write, where version 1 took 55 to 170. The narrower the river, the more a small file saves. These are from tests/small.tests, in bytes:

| River | Steps | Quick | Small |
|-|-|-:|-:|
| A creek 12 cells across, on a grid of 640 by 40 | 100 and 10 | 24,373 | 6,179 |
| | 100 and 7 | 29,907 | 6,281 |
| | 1 and 1 | 35,535 | 10,297 |
| Water, on a grid of 1 by 4000 | 100 and 10 | 54,904 | 3,785 |

A broad river packs best, since a tile with any water stores all its corners. For a quick file in which habitat is scattered, choose a water step that's a multiple of the habitat step. With steps such as 100 and 7, a tile that has both kinds of water takes about as much room as with steps of 1.

## What's proved
The claims are in riverflow.stet and laws.stet. They're about the tuned code itself, from the model to the bytes and back. Their lemmas are in the folders called proofs/.

Of any model and any steps, with either choice:
- `compress` accepts a model if, and only if, it has the right shape, every cell balances, no water crosses a bank, and no flow, nor any discharge from corner (0, 0), is over 10^17.
- The cell that it names really has that fault, and is the first that has any. The surplus that it gives is right. A discharge that's too large is only reported if nothing else is wrong.

Of any bytes that `compress` returns, quick or small:
- Unless it's over a limit of yours, they open, answer every query inside the grid, and decompress to a model with the same terrain.
- The discharge between any two corners on land or on the rim is exactly what it was. So each side of an island carries what it did.
- No flow or discharge is off by as much as the water step. Around a habitat cell, or between two corners that touch habitat, none is off by as much as the habitat step.
- Every current and every discharge is the decompressed model's, so none crosses a bank.
- Each of the grid's cells on a sheet has the decompressed model's terrain and flows, and the others are land with no flow.
- A sheet that has some of the grid's cells and fits your limit is only refused for a flooded overhang. Water then really does cross the rim at the cell that's named.

Of a model's small file, beside its quick one with the same steps:
- It's no larger. If the model is refused, the refusal is the same.
- It opens within any limit that the quick one does, and `decompress`'s limit refuses both or neither.
- It has the same width, height and steps, gives the same current or discharge anywhere in the grid, and decompresses to the same model.

Of any model and any tolerance, if `balance` gives an answer:
- A model that it returns is one that `compress` accepts, with the same terrain, and the report's three numbers are right.
- A leak's cells are wet, joined by edges and in order, and its surplus, its number of open edges and the cell that it names are right.
- If it reports a leak, no balanced model is within the tolerance. This rests on a check that it makes on every call, as below.
- It always refuses a wrong shape, a flow over 10^17, or a flow on land that's larger than the tolerance, and the cell that it names is the first at fault.
- Apart from those and a leak, it only refuses a model if some way of balancing it within the tolerance has a flow or a discharge of over 10^17. Another way may stay under that.

Of any file in version 2, even a forged one:
- `current` never gives a flow to a cell that the file says is land.
- If it decompresses, then every current and every discharge is the decompressed model's, and so is each of the grid's cells on any sheet that's given.

Of any bytes at all:
- In every cell that `decompress`, `decompress_sheet` or `current` returns, inflow equals outflow exactly.
- No water crosses a bank in a model that `decompress` or `decompress_sheet` returns. For a forged file, this rests on the checks below.
- Neither of those two returns a model that's over your limit, counting 1 byte for a cell's terrain, 8 for a flow and 24 for each list of them. What the allocator adds isn't counted, and came to about a quarter more for some narrow sheets.
- A sheet is refused as empty, off the grid or too large just when it is, however far out it lies.
- A file only opens if its checksum is right. A forger can mend that, so it doesn't show that the flows are the ones that were compressed.
- No file can make `open`, `current`, `discharge`, `decompress` or `decompress_sheet` panic.

Nothing above rules out running out of memory, which ends the program. A huge sheet can do that even with an honest file, so give a limit that your machine can bear. Only `open` is proved to come to an end. `compress` has two panics that aren't ruled out, for over 2^56 tiles or bytes. `balance` would panic on a grid of about 2^56 cells, or if its search went wrong.

## What's checked on every call
- `balance` checks what its search found, and would panic before it gave a wrong answer. It checks that every cell balances, that no water crosses a bank, that no flow has moved by more than the tolerance, and that no balanced model within the tolerance has a smaller rim change. Of a leak, it checks that the tolerance can't cover the surplus. It's proved that no answer which breaks one of those rules gets past the checks.
- `open` checks every bank, which is why a forged file can't leak. It's proved that the check passes whatever `compress` writes, and for version 2, that it misses no leak. For version 1, which most small files are in, `decompress` checks them again, and that's the check that's proved.
- `decompress_sheet` checks that no land on its sheet has a flow, which is how it finds a flooded overhang. That check is proved.
- A query, a sheet or `decompress` checks that the levels which it reads are in range. So a forged file may open, and then fail with `Damaged` for only some of its corners.
- For a small file, `compress` compares the two versions' sizes. It doesn't read the small file back to check it, since that's proved to work.

## What's only tested
The tests use random and forged rivers, a plain version in tests/plain.tests, and grids of up to 16 million cells. test/forged.stet changes each bit of three files in turn. slow/wide.stet, which is run by hand, times rows of 64 million cells.
- `balance`'s search comes to an end, and passes its checks. tests/plain_balancing.tests compares it with a slow search on random models. Its times are only measured.
- `balance` leaves a body of water with no fault unchanged, puts lone wrong flows back, and gives the same answer each time. That a tolerance of 1 covers rounding is only tried on made-up rivers.
- Files that earlier versions wrote still open, and give the same answers. The proofs only tie the reader to today's writer, so three such files are kept in tests/.
- A small file is no larger than what version 1 wrote, apart from a sheet that version 1 would have changed. It's compared with a copy of that writer, in format/version_1/writer.tests, and with the sizes that version 1 itself gave for five large rivers.
- In a forged file in version 1, such as a small file that was tampered with, `open` misses no leak, and a query or a sheet gives the same answer as decompressing does.
- Bytes that were damaged or cut short are refused, whether the file is quick or small.
- The memory that `open` and `decompress` allocate stays within four times their limit, and a sheet's within twice its model's size, however large the grid is. A sheet's time is only measured.
- The packed sizes of four large rivers stay within about 5% of what they are.
- The same model, steps and choice give the same bytes, and compressing a decoded model or sheet again, with its file's steps, changes no flow. It's refused, though, if a flow or a discharge from its own corner (0, 0) is then over 10^17.
- A model that no file could give as a sheet is rounded as version 1 rounded it.
