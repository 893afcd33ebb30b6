# Reviews

## 2027-01-08, of 00ca322
I found no wrong answer, lost data or panic. One kind of input makes `balance` take minutes.

### What I tried
- 20,000 models built from known levels, quick and small, with sizes at the tiles' edges, repeating terrain, and flows and steps up to 10^17. I compared each one's decoding with the model, and its currents and overhanging sheets with the decoding. I also compressed it again, cut its file short and joined the file to itself.
- The same files with bits changed and the checksum mended. About 232,000 of those decoded, and their currents and sheets agreed with the decoding.
- `balance` on those models with known noise added, at tolerances under, at and far over the noise.
- Times for `balance` on about 100 large models: rivers, lakes, marshes, side channels and culverts, with pumps, seepage and smooth errors. Rivers of 4 million wet cells whose flows were rounded to the nearest, toward zero or down took 7 to 29 s.
- Sheets at every mix of extreme places and sizes, grids of 1 by 8 million and 16 million by 1, the peak memory of large sheets, and README.md's three programs from another project.

### Bugs
**1. `balance` takes minutes on a lake whose solver stopped short.** It's only slow, and the answers are right.

The input is a grid of 8000 by 2000, all water. With u = 2πx / 8000 and v = 2πy / 2000, `eastward[y][x]` is 10,000 + round(a sin u cos v), and `northward[y][x]` is round(a cos u sin v). So it's an even flow with a smooth error of up to a, such as an iterative solver leaves. README.md offers `balance` for such a solver, and its advice gives a tolerance of a + 1.

It should take seconds, as README.md's lake of this size does with rounding noise (6.5 s). For the last row below, one sweep along the rows found a balanced model in 0.2 s, with a rim change of 0 and a largest change of 929. I have no such comparison for the tighter tolerances. These are the times that `balance` took, with nothing else running:

| a | Tolerance | Time |
|-:|-:|-:|
| 0 | 1 | 2.3 s |
| 2 | 3 | 67 s |
| 10 | 11 | 160 s |
| 100 | 101 | 235 s |
| 100 | 10,000 | 108 s |

With a = 100 and a tolerance of 101, it took 5 s for 2000 by 500, and 37 s for 4000 by 1000. The same error on a winding river of 4 million wet cells took 67 s, with three other runs beside it. The balancing ticket only asked for seconds on rounding noise and 4 million wet cells, and that is met.

### For the owner to decide
Each of these is deliberate or already noted, but could hurt a user.
1. **A sheet can't hang over an inlet or outlet.** For a ditch of 2 by 1 that flows east, the sheet at (0, 0), 3 by 1, is refused as `:flooded_overhang`. So a fixed-size sheet is refused wherever it overhangs either end of a river. This is NOTES.md's open question.
2. **There's no limit on memory unless the caller gives one.** With none, a sheet of 2^50 by 1, from an honest file of one cell, ends the program with "ran out of memory", which `catch` doesn't stop. A limit that's more than the machine has is no protection either.
3. **A limit counts a model's rows, and not what the allocator adds to them.** A sheet of 129 by 200,000, nearly all overhang, was given at a limit of 455 MB, and the program peaked at 573 MB. One of 1 by 10 million peaked at 1,207 MB, with a limit of 970 MB.
4. **`balance` takes a small pump for noise.** In a still pond of 3 by 3, set `eastward[1][0]` and `eastward[1][1]` to 4, so that 4 vanishes in the middle cell. With a tolerance of 1 it's balanced, and the only sign is a rim change of 4.

## 2027-01-08, a second review, of 8c9e510
I looked where the review above didn't, and found one bug. The code hasn't changed since that review, so its slow case is still open.

### What I tried
- The earlier versions themselves, built from b2cad60, e636e95 and 2d0a453, on 4,000 random models. Today's code gave their answers, read version 1's files, and wrote the same bytes as the later two. No small file was larger than version 1's, and one core wrote the same bytes as four.
- 400,000 files, in both formats, forged by moving and repeating whole tiles, and by changing the grid's size or the steps. Of the 277,791 that opened, 44,094 had an unreadable corner, as README.md allows. The rest decoded, and a sheet of the whole grid and 300 sampled cells agreed with the decoding.
- What `open`, `decompress` and a sheet allocate at the smallest limit that they accept, on grids from 1 by 1 to 100,000 by 16 and 16 by 100,000. All stayed within README.md's bounds.
- Times for `balance` on mazes, branching and braided channels, chains of pools and narrow creeks, with 12 kinds of error, such as spikes and gauges that disagree. The slowest of 132 runs, on grids of up to 1.5 million cells, took 6.5 s. Six runs with errors of 0 or 1, on grids of 4 to 7 million cells, took 4 to 9 s.
- Compressing a decoded sheet, and where `balance` puts its changes.

### Bugs
**1. A sheet that's compressed again, with the same steps, can come back with other flows.** That's how a user would mail one site to a client.

The input is the island model from README.md's first example. Compress it with steps of 100 and 10, quick or small, and decode the sheet at (2, 1), 2 by 2. Compress that with the same steps, and decompress it.

It should be the sheet again. README.md says that "compressing a decoded model again loses nothing more", and NOTES.md's rule 13 says that a sheet is "a decoded model too". But four of its flows change, with no warning:

| | Eastward | Northward |
|-|-|-|
| The sheet | [0, 290, 400], [667, 400, 300] | [23, 10], [−267, −100], [0, 0] |
| Compressed again | [0, **323**, 400], [667, **367**, 300] | [23, 10], [**−300**, **−67**], [0, 0] |

The first of those was 262 in the model, so its error grew from 28 to 61.

The error can pass a whole step. I took examples/meander.stet's `Meander { width: 8000, height: 2000, breadth: 550, discharge: 5_500_003, roughness: 300 }`, with the same steps, and cut it into sheets of 200 by 200 from (0, 0). Of the 177 that have water, 35 changed when they were compressed again. Each of those then had a flow that was off from the first model's by its step or more. The worst was 139, and 12 in habitat.

Every cell still balances, and the whole decoded river did come back unchanged. So did the small sheet above, when the second compression had steps of 1.

### For the owner to decide
Both of these are allowed by NOTES.md, but could mislead a user.
1. **`balance` can reverse a side channel that had no fault.** Take a grid of 1000 by 3, all water but for an island in row 1, from x = 1 to 998. The eastward flows are 20 in row 0 and 1000 in row 2, and all other flows are 0. Make `eastward[2][500]` 1100, and balance it with a tolerance of 100. Putting that one flow back would do. But 2,002 flows change: the main channel carries 1049, and the side channel carries −29, upstream, for the island's whole length. A file then keeps that split exactly. With 1010 and a tolerance of 10, the side channel drops from 20 to 16. The balancing ticket says that any model within the rules will do.
2. **A still pond can gain a current, even if it's cut off from the river.** Take a grid of 4 by 5. Row 0 is water, with eastward flows of 250. Cells (1, 2) to (2, 3) are a pond with no flow, and the rest is land. With steps of 100 and 10, the decoded pond has an eddy of 50. That matters to anyone who looks for slack water that isn't marked as habitat.
