# Reviews

## 2027-01-08, of 00ca322
I found no wrong answer, lost data or panic. One kind of input makes `balance` take minutes.

### What I tried
- 20,000 models built from known levels, quick and small, with sizes at the tiles' edges, repeating terrain, and flows and steps up to 10^17. I compared each one's decoding with the model, and its currents and overhanging sheets with the decoding. I also compressed it again, cut its file short and joined the file to itself.
- The same files with bits changed and the checksum mended. About 232,000 of those decoded, and their currents and sheets agreed with the decoding.
- `balance` on those models with known noise added, at tolerances under, at and far over the noise.
- Times for `balance` on about 100 large models: rivers, lakes, marshes, side channels and culverts, with pumps, seepage and smooth errors. Rivers of 4 million wet cells whose flows were rounded to the nearest, toward zero or down took 7 to 29 s.
- Sheets at every mix of extreme places and sizes, grids of 1 by 8 million and 16 million by 1, the peak memory of large sheets, and README.md's three programs from another project.

### Bugs
**1. `balance` takes minutes on a lake whose solver stopped short.** It's only slow, and the answers are right.

The input is a grid of 8000 by 2000, all water. With u = 2πx / 8000 and v = 2πy / 2000, `eastward[y][x]` is 10,000 + round(a sin u cos v), and `northward[y][x]` is round(a cos u sin v). So it's an even flow with a smooth error of up to a, such as an iterative solver leaves. README.md offers `balance` for such a solver, and its advice gives a tolerance of a + 1.

It should take seconds, as README.md's lake of this size does with rounding noise (6.5 s). For the last row below, one sweep along the rows found a balanced model in 0.2 s, with a rim change of 0 and a largest change of 929. I have no such comparison for the tighter tolerances. These are the times that `balance` took, with nothing else running:

| a | Tolerance | Time |
|-:|-:|-:|
| 0 | 1 | 2.3 s |
| 2 | 3 | 67 s |
| 10 | 11 | 160 s |
| 100 | 101 | 235 s |
| 100 | 10,000 | 108 s |

With a = 100 and a tolerance of 101, it took 5 s for 2000 by 500, and 37 s for 4000 by 1000. The same error on a winding river of 4 million wet cells took 67 s, with three other runs beside it. The balancing ticket only asked for seconds on rounding noise and 4 million wet cells, and that is met.

### For the owner to decide
Each of these is deliberate or already noted, but could hurt a user.
1. **A sheet can't hang over an inlet or outlet.** For a ditch of 2 by 1 that flows east, the sheet at (0, 0), 3 by 1, is refused as `:flooded_overhang`. So a fixed-size sheet is refused wherever it overhangs either end of a river. This is NOTES.md's open question.
2. **There's no limit on memory unless the caller gives one.** With none, a sheet of 2^50 by 1, from an honest file of one cell, ends the program with "ran out of memory", which `catch` doesn't stop. A limit that's more than the machine has is no protection either.
3. **A limit counts a model's rows, and not what the allocator adds to them.** A sheet of 129 by 200,000, nearly all overhang, was given at a limit of 455 MB, and the program peaked at 573 MB. One of 1 by 10 million peaked at 1,207 MB, with a limit of 970 MB.
4. **`balance` takes a small pump for noise.** In a still pond of 3 by 3, set `eastward[1][0]` and `eastward[1][1]` to 4, so that 4 vanishes in the middle cell. With a tolerance of 1 it's balanced, and the only sign is a rim change of 4.
