# Notes

## Open questions
- **How compact is "compact"?** SPEC.md gives no size, and speed has been put first. The current format is about 24 times as fast as version 1 on a broad, rough river, and 7% larger. But it's 2 to 3 times as large for a narrow, smooth river, and over 4 times for a grid that's only a few cells wide. A grid that's one cell wide can take more than its flows would as 32-bit numbers. If archives of those matter, version 1's writer is still in the tests, and could come back as an option.
- **May `open` take longer, so that no query can leak?** Here it checks every bank once, which leaves the queries as fast as they were. For 16 million cells that adds about 1 ms, or 12 ms in version 1, which matters to a caller who opens a file for only a few queries. A check in each query couldn't show that a whole island has one level.
- **Should `open` refuse a forged file that has a corner it can't read?** Here it reads only the rows beside land, so such a file may answer some queries and fail others as `malformed`. Reading every corner would make opening cost a good part of what decompressing does.
- **Should a decoded model always be accepted again?** Here rounding can take a flow or a discharge that's within a step of 10^17 past it, and `compress` then refuses the decoded model as `too_large`. Rounding toward zero there would mend that, but would change the bytes that such a model packs to.
- **Is the grid's rim a bank?** SPEC.md doesn't say. Here water may enter and leave anywhere on the rim, and every flow across the rim is kept exactly. So a rim that was a wall stays one, and two reaches that were compressed apart still join without a leak.
- **Are there banks with no width,** such as a sheet pile between two wet cells? Here a bank is an edge of a land cell, so such a wall has to be marked as land to stay tight.
- **Are there springs, rain or pumps?** Here a cell that gains or loses water is refused, since it has no stream function.

## Rules that must always hold
1. In every decoded cell, exactly as much water flows out as flows in.
2. No water crosses a bank, in a decoded model or in the answer to a query.
3. The discharge between any two pieces of land is unchanged, so each side of an island carries what it did.
4. A model that doesn't balance is refused, and the cell that's named really is at fault. A sound model is accepted.
5. No flow or discharge is off by as much as one step. In habitat, that's the finer step.
6. Asking for one cell or one cross-section gives the same answer as decoding everything.
7. Damaged bytes are refused, and no bytes can crash the program that reads them. If it gives `open` and `decompress` a limit, they can't use up its memory either.
8. A file that any earlier version wrote still opens, and gives the same answers.

## Other rules
- A flow across any edge of a land cell is refused, even if it balances, and that land cell is named.
- Where several cells are at fault, the one that's named is the westernmost in the southernmost row. Discharges are only checked once every cell is sound, and one that's too large is a fault of each cell at that corner.
- A file with a right checksum, in which water crosses a bank anywhere, is refused as `malformed` when it's opened. None of its other cells can then be queried.
- A value halfway between two steps is rounded up.
- A flow of less than one step may become zero or change direction, and still water beside a bank may gain a current of up to half a step along it. A step of 1 changes nothing.
- The same model and steps give the same bytes, on any number of cores.
