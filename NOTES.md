# Notes

## Rules that must always hold
Every rule in these notes holds for both quick files and small ones.

1. In every decoded cell, exactly as much water flows out as flows in.
2. No water crosses a bank, in a decoded model or in the answer to a query.
3. The discharge between any two pieces of land is unchanged, so each side of an island carries what it did.
4. A model that doesn't balance is refused, and the cell that's named really is at fault. A sound model is accepted.
5. No flow or discharge is off by as much as one step. In habitat, that's the finer step.
6. Asking for one cell or one cross-section gives the same answer as decoding everything.
7. Damaged bytes are refused, and no bytes can crash the program that reads them. If it gives `open` and `decompress` a limit, they can't use up its memory either.
8. A file that any earlier version wrote still opens, and gives the same answers.
9. A small file gives exactly the answers that the quick one does.
10. Asking for a small file never changes whether or why a model is refused. The small file is no larger than the quick one, and no larger than what version 1 wrote.

## Other rules
- Water may cross the grid's rim anywhere, and each flow across it is kept exactly.
- A bank is an edge of a land cell, so a wall with no width has to be marked as land.
- A cell that gains or loses water, as by a spring, rain or a pump, is refused.
- A flow across any edge of a land cell is refused, even if it balances, and that land cell is named.
- Where several cells are at fault, the one that's named is the westernmost in the southernmost row. Discharges are only checked once every cell is sound, and one that's too large is a fault of each cell at that corner.
- A file with a right checksum, in which water crosses a bank anywhere, is refused as `malformed` when it's opened. None of its other cells can then be queried.
- A value halfway between two steps is rounded up.
- A flow of less than one step may become zero or change direction, and still water beside a bank may gain a current of up to half a step along it. A step of 1 changes nothing.
- The same model, steps and choice of quick or small give the same bytes, on any number of cores.
