# riverflow
This package compresses modeled river currents so that the decoded flow never creates or loses water. It's for sharing and keeping flow models. You can ask a file for any cell's current, any cross-section's discharge or one map sheet, without decompressing the rest.

Rounding each flow separately leaves cells that don't balance. So the package turns the flows into a stream function, which has one level for each corner of the grid, and rounds that instead. The flows are the differences of the levels, and those balance however they're rounded. Corners on banks, islands and the grid's rim are kept exactly, and those in marked habitat get a finer step.

## From a solver's flows to a file and a query
Add the package with `stet add PATH rivers/riverflow`, where PATH is this folder. Then round your solver's flows to whole numbers, balance them, and compress them:

```stet
import rivers/riverflow { Balanced, Cell, Corner, Model, Packed, Sheet, Steps }

// Takes cubic meters a second, and returns whole liters a second.
fn in_liters(rows: List<List<F64>>) -> List<List<Int>> {
  rows.map(row => row.map(flow => (1000.0 * flow).round().to_int() else panic("not a flow")))
}

fn main() {
  // One cubic meter a second flows east around an island. Rows go from south to north.
  given = Model {
    terrain: [
      [:water, :water, :water, :habitat],
      [:water, :land, :water, :water],
      [:water, :water, :water, :water],
    ],
    eastward: in_liters([
      [0.3, 0.3334, 0.3336, 0.314, 0.3],
      [0.4, 0.0, 0.0, 0.262, 0.4],
      [0.3, 0.6666, 0.6666, 0.424, 0.3],
    ]),
    northward: in_liters([
      [0.0, 0.0, 0.0, 0.0],
      [-0.0334, 0.0, 0.0194, 0.014],
      [0.3666, 0.0, -0.2426, -0.124],
      [0.0, 0.0, 0.0, 0.0],
    ]),
  }

  // Two cells are off by a liter, so `compress` would refuse the model as it is.
  Balanced { model, report } = riverflow.balance(given, tolerance: 1)
  Console.print("{report}")  // Report { flows_changed: 1, largest_change: 1, rim_change: 0 }

  // These bytes are the whole file, to save or send.
  bytes = riverflow.compress(model, Steps { water: 100, habitat: 10 })

  packed = Packed.open(bytes)
  current = packed.current(Cell { x: 3, y: 0 })
  Console.print("{current.west} in, {current.east} + {current.north} out")  // 310 in, 300 + 10 out

  // This is from the island, on your left as you look downstream, to the south rim on your right.
  Console.print("{packed.discharge(Corner { x: 1, y: 1 }, Corner { x: 1, y: 0 })}")  // 333

  site = packed.decompress_sheet(Sheet { southwest: Cell { x: 2, y: 1 }, width: 2, height: 2 })
  Console.print("{site.eastward}")  // [[0, 290, 400], [667, 400, 300]]
  Console.print("{packed.decompress().eastward[1]}")  // [400, 0, 0, 290, 400]
}
```

`eastward[y][x]` is the flow across the west edge of cell (x, y), and `northward[y][x]` is the flow across its south edge. Corner (x, y) is its southwest corner. So `eastward` has one more column than `terrain`, and `northward` has one more row. Flows are whole numbers in any unit, and a flow or a discharge can be up to 10^17.

For a larger example, run `stet build examples/demo.stet`, and then `tmp/demo`. It draws a river, and compares this package with rounding each flow.

## Balancing
`balance` makes every cell balance, without changing any flow by more than a tolerance of 0 to 10^17. The terrain stays the same, and each flow across an edge of a land cell becomes 0. A body of water with no fault in it or on its banks is unchanged. The rim change, which is the sum of the sizes of the changes to flows across the rim, is the least that the tolerance allows. The report's other two numbers needn't be the least.

Start with a tolerance of 1. That's always enough if the solver's own flows balance exactly and keep off the land, and each was rounded up or down. If the solver stops short of that, add how far one of its flows may be from a balanced answer, in your units, rounded up. Mending such a smooth error changes nearly every flow a little.

Use no more than you can explain, since **a real leak that the tolerance covers is taken for noise,** as a spring, rain or a pump would be. A tolerance of t can hide a leak of 4t in one cell, or of t for each open edge of a larger patch. A large rim change is a sign of one. To tell smaller leaks from rounding, use a smaller unit.

Lone wrong flows are put back where they are. That is, take a body of water with no flow across its banks. Suppose that each cell in it that's off shares an edge with exactly one that's off by the opposite amount, and that amount is within the tolerance. Then only the flow between each such pair changes.

In any other body, the flows can't always show which of them is wrong, and the changes may go anywhere. So **balancing can weaken or reverse a narrow side channel,** even one that had no fault, and a file then keeps that split exactly. Check any such channel that matters, if its flows aren't much larger than the tolerance.

Wherever this page calls a file's discharge exact, it's the balanced model's, and not the given one. With a tolerance of t, or a largest change of t in the report:
- A flow in the file is off by less than t plus its step. Across the rim, it's off by at most t.
- For a cross-section that follows n edges, the discharge is off from the sum of the given flows across them by less than n × t plus the water step. Between corners on land or the rim, it's off by at most n × t. So this error can grow with the cross-section's length, and water can shift from one side of an island to the other.

`balance` gives the first of these that applies. The third is a `Leak`, and the others are each a `Refusal`.
1. The model has the wrong shape.
2. A cell has a flow over 10^17, or is land and has a flow larger than the tolerance.
3. There's a leak that the tolerance can't cover, as in "the water around cell (0, 1) can't be balanced: inflow minus outflow is -3 (cells: 3, open edges: 2)". Its `cells` are a patch of water, and `open_edges` counts the edges that lead out of that, to other water or across the rim. The `surplus` across those is more in size than the tolerance times their number. Look first at `worst_cell`, whose own surplus is furthest in the same direction.
4. The balanced model that was found has a flow, or a discharge from corner (0, 0), of over 10^17. It's refused as `compress` would refuse it, even if another balanced model is under that limit.

## Compressing
Any flow or discharge in a file is off by less than the `water` step, however long the cross-section is. Around a habitat cell, it's off by less than the `habitat` step, which can't be the larger of the two. Steps of 1 lose nothing.

**Rounding can set still water moving.** Even a still pond that's cut off from the river may gain an eddy of up to half a step, so mark slack water that matters as habitat.

`compress` fails with a `Refusal` if the model has the wrong shape, a cell doesn't balance, water crosses a bank, or a flow or a discharge from corner (0, 0) is over 10^17. The refusal names any cell that's at fault, as in "cell (35, 11) doesn't balance: inflow minus outflow is -5".

It writes a quick file unless you pass `prefer: :small`, as you might to mail it or keep it. The choice changes only size and speed, and whoever opens the file needn't know it. A quick file is in version 2 of the format. For a small one, `compress` writes version 1 as well, and returns that if it's smaller. So a small file is never larger than the quick one. Nor is it larger than what version 1 wrote, except that a sheet which version 1 would have rounded again may take a little more.

The narrower the river, the more a small file saves. A creek 12 cells across takes 24,373 bytes as a quick file, and 6,179 as a small one. For a quick file in which habitat is scattered, choose a water step that's a multiple of the habitat step. With steps such as 100 and 7, a tile of 16 by 16 corners that has both kinds of water takes about as much room as with steps of 1.

## Reading a file
`Packed.open` tests a checksum and checks that no water crosses a bank, and fails with `Damaged`. A query fails with `OutsideGrid` for a place that the grid doesn't have. An open `Packed` holds its bytes, and 32 more for each tile.

Dry land packs very tightly, so **give a limit for bytes that you don't trust,** as in `Packed.open(bytes, limit: BYTES)` and `decompress(limit: BYTES)`. Each fails with `OverLimit` if its result would take more memory than that. While they work, they may allocate up to four times the limit, and 10 KB more.

### One map sheet
`decompress_sheet` decodes one rectangle of any open file, as a model whose cell (0, 0) is the sheet's southwest cell. Each of the grid's cells on the sheet has the terrain and the four flows that `decompress` gives it, and whatever hangs over the grid is dry land. Time and memory depend on the sheet, and not on the grid. A sheet uses one core, so use `decompress` for the whole river.

It takes a `limit` too. That's on the sheet's model, overhang included, which takes (17 × width + 80) × height + 8 × width + 24 bytes, or 697,624 for 200 by 200. While it works, the call may allocate up to twice as much.

It gives the first of these refusals that applies. Those that start with a colon are each a `SheetRefusal`.
1. `:empty`: the width or the height is under 1.
2. `:off_grid`: the sheet has none of the grid's cells.
3. `:too_many_cells`: it has over 2^122 cells, which is too many for `OverLimit` to count their bytes.
4. `OverLimit`: its model would take more than the limit.
5. `Damaged`: the file is forged, and a tile that the sheet needs can't be read.
6. `:flooded_overhang`: water crosses the rim between one of the sheet's cells and its overhang, as in "water crosses the grid's rim at cell (4, 0), where the sheet's overhang would be dry land". The cell is in the overhang, and has the grid's x and y.

So **a sheet can't hang over a river's inlet or outlet,** since its model would create or lose water there. Trim it to end at that rim, and it's given.

To mail one site, compress its sheet with the file's steps, which `packed.steps()` gives. The new file decodes to exactly that sheet, quick or small, unless it's refused as too large. `compress` tells a sheet by its flows alone, so any model that could be one is kept exactly, as a few tiny ones are. That check uses one core, and reads the whole of a sheet. It gives up on a solver's river at once.

## Size and speed
These times are from one shared server with four cores, where they vary by a third or more from run to run. Each grid is 8000 by 2000, so its flows would take 128 MB as 32-bit numbers. The rivers are made up, and real ones may pack less well.

This table is from examples/bench.stet, for a smooth river with 1.5 million wet cells, a typical flow of 10,000, and steps of 100 and 10. A broad river packs better, and one with 13.5 million wet cells takes 3.3 MB.

| Choice | Size | Compress | Open | Decompress | A current | A discharge | A sheet of 200 by 200 |
|-|-:|-:|-:|-:|-:|-:|-:|
| quick | 1.5 MB | 12 ms | 2 ms | 21 ms | 40 ns | 50 ns | 0.4 ms |
| small | 0.67 MB | 29 ms | 6 ms | 120 ms | 1,400 ns | 2,400 ns | 0.4 ms |

`compress` and `decompress` use all the cores, except that a file in version 1 is decompressed on one. `balance` uses one core too. Its times are from test/noisy.stet, test/smooth.stet and slow/.

| Model | Wet cells | Time |
|-|-:|-:|
| A straight river with rounded flows | 4 million | 2 s |
| The same with a pump, which is refused | 4 million | 0.4 s |
| A winding river with islands, boulders and rounded flows | 4 million | 7 s |
| A lake with no error | 16 million | 2 to 3 s |
| The lake with a smooth error | 16 million | 4 to 6 s |
| The lake with a smooth error that crosses the rim | 16 million | 8 to 21 s |

The first of those models takes 270 MB, and test/noisy.stet peaks at 1.4 GB. These inputs are known to be slow:
- A long, narrow river with a smooth error of hundreds or more can take 20 times as long as with no error, if the tolerance is only just enough. A tenth more tolerance avoids that.
- Noise with no pattern that needs all of the tolerance can take half a minute for 4 million wet cells. Rounding noise on a winding river can take minutes on a grid of 12,000 by 12,000.
- A smooth error whose cells are off by over 10^15 in all can take minutes on a lake.

## What's proved
The claims are in riverflow.stet and laws.stet. They're about the tuned code itself, from the model to the bytes and back. Their lemmas are in the folders called proofs/.

These hold for any model and any steps, whether the file is quick or small:
- `compress` accepts a model if, and only if, it has the right shape, every cell balances, no water crosses a bank, and no flow, nor any discharge from corner (0, 0), is over 10^17.
- The cell that it names really has that fault, and is the first that has any. The surplus that it gives is right. A discharge that's too large is only reported if nothing else is wrong.

These hold for any bytes that `compress` returns:
- Unless it's over a limit of yours, they open, answer every query inside the grid, and decompress to a model with the same terrain.
- The discharge between any two corners on land or on the rim is exactly what it was. So each side of an island carries what it did.
- No flow or discharge is off by as much as the water step. Around a habitat cell, or between two corners that touch habitat, none is off by as much as the habitat step.
- Every current and every discharge is the decompressed model's, so none crosses a bank.
- Each of the grid's cells on a sheet has the decompressed model's terrain and flows, and the others are land with no flow.
- A sheet that has some of the grid's cells and fits your limit is only refused for a flooded overhang. Water then really does cross the rim at the cell that's named.

These hold for a model's small file, beside its quick one with the same steps:
- It's no larger. If the model is refused, the refusal is the same.
- It opens within any limit that the quick one does, and `decompress`'s limit refuses both or neither.
- It has the same width, height and steps, gives the same current or discharge anywhere in the grid, and decompresses to the same model.

These hold for any model and any tolerance, if `balance` gives an answer:
- A model that it returns is one that `compress` accepts, with the same terrain, and the report's three numbers are right.
- A leak's cells are wet, joined by edges and in order, and its surplus, its number of open edges and the cell that it names are right.
- If it reports a leak, no balanced model is within the tolerance. This rests on a check that it makes on every call, as below.
- It always refuses a wrong shape, a flow over 10^17, or a flow on land that's larger than the tolerance, and the cell that it names is the first at fault.
- Apart from those and a leak, it only refuses a model if some way of balancing it within the tolerance has a flow or a discharge of over 10^17. Another way may stay under that.

These hold for any file in version 2, even a forged one:
- `current` never gives a flow to a cell that the file says is land.
- If it decompresses, then every current and every discharge is the decompressed model's, and so is each of the grid's cells on any sheet that's given.

These hold for any bytes at all:
- In every cell that `decompress`, `decompress_sheet` or `current` returns, inflow equals outflow exactly.
- No water crosses a bank in a model that `decompress` or `decompress_sheet` returns. For a forged file, this rests on the checks below.
- Neither of those two returns a model that's over your limit, counting 1 byte for a cell's terrain, 8 for a flow and 24 for each list of them. What the allocator adds isn't counted, and came to about a quarter more for some narrow sheets.
- A sheet is refused as empty, off the grid or too large just when it is, however far out it lies.
- A file only opens if its checksum is right. A forger can mend that, so it doesn't show that the flows are the ones that were compressed.
- No file can make `open`, `current`, `discharge`, `decompress` or `decompress_sheet` panic.

Nothing above rules out running out of memory, which ends the program. A huge sheet can do that even with an honest file, so give a limit that your machine can bear. Only `open` is proved to come to an end. `compress` has two panics that aren't ruled out, for over 2^56 tiles or bytes. `balance` would panic on a grid of about 2^56 cells, or if its search went wrong.

## What's checked on every call
- `balance` checks what its search found, and would panic before it gave a wrong answer. It checks that every cell balances, that no water crosses a bank, that no flow has moved by more than the tolerance, and that no balanced model within the tolerance has a smaller rim change. Of a leak, it checks that the tolerance can't cover the surplus. It's proved that no answer which breaks one of those rules gets past the checks.
- `open` checks every bank, which is why a forged file can't leak. It's proved that the check passes whatever `compress` writes, and for version 2, that it misses no leak. For version 1, which most small files are in, `decompress` checks them again, and that's the check that's proved.
- `decompress_sheet` checks that no land on its sheet has a flow, which is how it finds a flooded overhang. That check is proved.
- A query, a sheet or `decompress` checks that the levels which it reads are in range. So a forged file may open, and then fail with `Damaged` for only some of its corners.
- For a small file, `compress` compares the two versions' sizes. It doesn't read the small file back to check it, since that's proved to work.

## What's only tested
The tests use random and forged rivers, a plain version in tests/plain.tests, and grids of up to 16 million cells. test/forged.stet changes each bit of three files in turn.
- `balance`'s search comes to an end, and passes its checks. tests/plain_balancing.tests compares it with a slow search on random models. Its times are only measured.
- `balance` leaves a body of water with no fault unchanged, puts lone wrong flows back, and gives the same answer each time. That a tolerance of 1 covers rounding is only tried on made-up rivers.
- Files that earlier versions wrote still open, and give the same answers. The proofs only tie the reader to today's writer, so three such files are kept in tests/.
- A small file is no larger than what version 1 wrote, apart from a sheet that version 1 would have changed. It's compared with a copy of that writer, in format/version_1/writer.tests, and with the sizes that version 1 itself gave for five large rivers.
- In a forged file in version 1, such as a small file that was tampered with, `open` misses no leak, and a query or a sheet gives the same answer as decompressing does.
- Bytes that were damaged or cut short are refused, whether the file is quick or small.
- The memory that `open` and `decompress` allocate stays within four times their limit, and a sheet's within twice its model's size, however large the grid is. A sheet's time is only measured.
- The packed sizes of four large rivers stay within about 5% of what they are.
- The same model, steps and choice give the same bytes, and compressing a decoded model or sheet again, with its file's steps, changes no flow. It's refused, though, if a flow or a discharge from its own corner (0, 0) is then over 10^17.
- A model that no file could give as a sheet is rounded as version 1 rounded it.

## The folders
The public calls are in riverflow.stet, and NOTES.md has the rules that they must keep.

| Folder | What it's for |
|-|-|
| flow/ | It has the model, its stream function, rounding and sheets, which don't depend on the format. |
| format/ | It writes and reads files. Version 2 is described at the top of container.stet, directory.stet, tiles.stet and cover.stet, and version 1 is in format/version_1/. |
| balancing/ | It has the search behind `balance`, whose stages are listed in network.stet, and the checks on its answers. |
| proofs/ | It has lemmas, as does each folder of that name. |
| tests/ | It has the tests of the public calls, with their slow models and sample rivers. `stet test` runs them, and the .tests files beside the code. |
| test/ | It has scripts that try large inputs on optimized code. `stet test --scripts` runs them too. |
| slow/ | It has scripts that take too long for that. Each says how to run it by hand. |
| examples/ | It has a demo and two benchmarks. |
| support/ | It has the made-up rivers and the timing that the scripts, examples and tests share. |
