# Notes

## Open questions
None.

## Rules that must always hold
Every rule in these notes holds for both quick files and small ones.

1. In a decoded model, a sheet with its overhang, or the answer to a query, exactly as much water flows out of each cell as flows in, and none crosses a bank.
2. No flow or discharge is off by as much as one step, which in habitat is the finer step. The discharge between any two pieces of land is exact, so each side of an island carries what it did.
3. A query or a sheet gives the same answers as decoding everything.
4. `compress` accepts a sound model. It refuses one that doesn't balance, and the cell that it names really is at fault.
5. Compressing a decoded model or sheet again, with its file's steps, changes no flow.
6. Asking for a small file changes no answer and no refusal. The small file is no larger than the quick one. It's no larger than what version 1 wrote either, except that a sheet which version 1 would have changed may take a little more.
7. A file that any earlier version wrote still opens, and gives the same answers.
8. Damaged bytes are refused. No bytes, and no sheet however far out or large, can crash the program that reads them, except by using up its memory. If it gives a limit they can't do that either, and no model that's returned is over that limit.
9. Whatever `balance` returns has every cell in balance and no water crossing a bank, and no flow in it has moved by more than the tolerance.
10. `balance` refuses a model for a leak only if no balanced model is within the tolerance, and all that the refusal says is true.
11. `balance` puts lone wrong flows back where they are, and changes nothing else in that body of water. README.md says which flows count as lone.

## Other rules
- Water may cross the grid's rim anywhere.
- A bank is an edge of a land cell, so a wall with no width has to be marked as land.
- `compress` refuses a flow across any edge of a land cell, even if it balances, and names that land cell.
- Where several cells are at fault, the one that's named is the westernmost in the southernmost row. A discharge that's too large is a fault of each cell at that corner.
- A file with a right checksum, in which water crosses a bank anywhere, is refused as `malformed` when it's opened. None of its other cells can then be queried.
- In deciding whether some file could give a model as a sheet, that file's discharge from corner (0, 0) may reach 10^17 plus half a water step, as rounding can make it. Any other model has its discharges from corner (0, 0) rounded to whole steps.
- A value halfway between two steps is rounded up.
- A flow of less than one step may become zero or change direction, and still water beside a bank may gain a current of up to half a step along it.
- A file's bytes don't depend on the number of cores that wrote it.
- `balance` treats habitat as it does other water, with the same tolerance.
- A smooth error takes `balance` at most about ten times as long as the same model with no error, apart from the inputs that README.md names as slow.
- Where a model has several leaks, `balance` gives one patch, which needn't be the first, the smallest or the worst.
- A cell's own surplus, by which a leak names its worst cell, leaves out flows across the cell's banks.
- The rim change counts a land cell's flow across the rim, which becomes 0.
