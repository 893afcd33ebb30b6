# Notes

## Open questions
None.

## Rules that must always hold
Every rule in these notes holds for both quick files and small ones.

1. In every decoded cell, exactly as much water flows out as flows in.
2. No water crosses a bank, in a decoded model or in the answer to a query.
3. The discharge between any two pieces of land is unchanged, so each side of an island carries what it did.
4. `compress` refuses a model that doesn't balance, and the cell that's named really is at fault. A sound model is accepted.
5. No flow or discharge is off by as much as one step. In habitat, that's the finer step.
6. Asking for one cell or one cross-section gives the same answer as decoding everything.
7. Damaged bytes are refused, and no bytes can crash the program that reads them. If it gives `open` and `decompress` a limit, they can't use up its memory either.
8. A file that any earlier version wrote still opens, and gives the same answers.
9. A small file gives exactly the answers that the quick one does.
10. Asking for a small file never changes whether or why a model is refused. The small file is no larger than the quick one. It's no larger than what version 1 wrote either, except that a sheet which version 1 would have changed may take a little more.
11. Whatever `balance` returns has every cell in balance and no water crossing a bank, and no flow in it has moved by more than the tolerance.
12. `balance` refuses a model for a leak only if no balanced model is within the tolerance, and all that the refusal says is true.
13. A sheet agrees with the whole decoded model on every cell that they share. It's a decoded model too, so rules 1 and 2 hold for it, overhang included.
14. No sheet, however far out or however large, crashes a program that gives a limit, and no model that's returned is over that limit.
15. Compressing a decoded model or sheet again, with its file's steps, changes no flow.
16. `balance` puts lone wrong flows back where they are, and changes nothing else in that body of water. That's for a body with no flow across its banks, in which each cell that's off shares an edge with exactly one that's off by the opposite amount, and that amount is within the tolerance.

## Other rules
- Water may cross the grid's rim anywhere, and a file keeps each flow across it exactly.
- A sheet that hangs over the rim where water crosses it, as at an inlet or an outlet, is refused. One that ends at that rim is given.
- A bank is an edge of a land cell, so a wall with no width has to be marked as land.
- `compress` refuses a cell that gains or loses water, as by a spring, rain or a pump. `balance` takes one for noise if the tolerance covers it.
- `compress` refuses a flow across any edge of a land cell, even if it balances, and names that land cell.
- Where several cells are at fault, the one that's named is the westernmost in the southernmost row. Discharges are only checked once every cell is sound, and one that's too large is a fault of each cell at that corner.
- A file with a right checksum, in which water crosses a bank anywhere, is refused as `malformed` when it's opened. None of its other cells can then be queried.
- A model is kept exactly if some file with its steps could give it as a sheet, whether or not it came from one. For this, a file's discharge from corner (0, 0) may reach 10^17 plus half a water step, as rounding can make it. Any other model has its discharges from corner (0, 0) rounded to whole steps.
- A value halfway between two steps is rounded up.
- A flow of less than one step may become zero or change direction, and still water beside a bank may gain a current of up to half a step along it. A step of 1 changes nothing.
- The same model, steps and choice of quick or small give the same bytes, on any number of cores.
- `balance` treats habitat as it does other water, with the same tolerance.
- A smooth error takes `balance` at most about ten times as long as the same model with no error, apart from the inputs that README.md names as slow.
- `balance` makes only the rim change as small as it can be. Another model may change fewer flows, or have a smaller largest change.
- Where a model has several leaks, `balance` gives one patch, which needn't be the first, the smallest or the worst.
- A cell's own surplus, by which a leak names its worst cell, leaves out flows across the cell's banks.
- The rim change counts a land cell's flow across the rim, which becomes 0.
