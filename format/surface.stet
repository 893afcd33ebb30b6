// Predicts a tile's levels by a quadratic surface. A corner's prediction doesn't depend on any
// other corner, so a query can go straight to it.

import ../flow/grid { Marks, Offset, Span, has_bit, tile_side }
import ../flow/stream { Level, Levels }

// A term counts in 256ths.
pub const fraction_bits = 8
const term_limit = 1 << 47

pub type Term = Int where -term_limit <= it < term_limit

// Each term is named for what it's multiplied by.
pub data Surface { one: Term, x: Term, y: Term, xx: Term, xy: Term, yy: Term }

pub const flat = Surface { one: 0, x: 0, y: 0, xx: 0, xy: 0, yy: 0 }

pub inline fn Surface.at(self, x: Offset, y: Offset) -> Int {
  (@one + (@y + @yy * y) * y + (@x + @xy * y + @xx * x) * x) >> fraction_bits
}

// Does the same for the four corners of a cell, from southwest to northeast, with far less work.
pub inline fn Surface.around(self, x: Offset, y: Offset) -> [Int; 4] {
  claim if x < tile_side - 1 and y < tile_side - 1 {
    result[0] == @at(x, y)
      and result[1] == @at(x + 1, y)
      and result[2] == @at(x, y + 1)
      and result[3] == @at(x + 1, y + 1)
  }

  (bend_x, bend_y) = (@xx * x, @yy * y)
  (slope_x, slope_y) = (@x + @xy * y + bend_x, @y + bend_y)
  southwest = @one + slope_y * y + slope_x * x
  eastward = slope_x + bend_x + @xx
  northwest = southwest + slope_y + bend_y + @yy + @xy * x
  [
    southwest >> fraction_bits,
    (southwest + eastward) >> fraction_bits,
    northwest >> fraction_bits,
    (northwest + eastward + @xy) >> fraction_bits,
  ]
}

// The powers of x and y that go with each of a Surface's terms.
const term_count = 6
const x_powers = [0, 1, 0, 2, 1, 0]
const y_powers = [0, 0, 1, 0, 1, 2]

// These pull each term gently toward 0, so that there's one answer even for a sliver of water.
const damping = [0.0, 0.0001, 0.0001, 0.1, 0.1, 0.1]

// Returns the surface that's closest to the marked values minus `origin`, by least squares. A poor
// fit only costs space, so nothing depends on these floats being accurate.
pub inline fn fit(values: Levels, rows: Span, marked: Marks, origin: Level) -> Surface {
  sums = weighted_sums(values, rows, marked, origin)
  if marked == [0xffff; tile_side] {
    whole_tile.solve(sums)
  } else {
    Equations.of(marked).solve(sums)
  }
}

type Terms = [F64; term_count]

// The left side of the normal equations after Gaussian elimination. `upper` has what's above the
// diagonal, and `inverses` has 1 over what's on it.
data Equations { upper: [Terms; term_count], inverses: Terms }

const whole_tile = Equations.of([0xffff; tile_side])

inline fn Equations.of(marked: Marks) -> Equations {
  moments = moments_of(marked)
  var upper = [[0.0; term_count]; term_count], inverses = [0.0; term_count]
  for i in 0..term_count {
    for j in 0..term_count {
      upper[i][j] = moments[y_powers[i] + y_powers[j]][x_powers[i] + x_powers[j]]
    }

    upper[i][i] += damping[i]
  }

  for pivot in 0..term_count {
    inverses[pivot] = 1.0 / upper[pivot][pivot]
    for i in 0..term_count {
      if i <= pivot { continue }
      for j in 0..term_count {
        if j >= i {
          upper[i][j] -= upper[pivot][i] * upper[pivot][j] * inverses[pivot]
        }
      }
    }
  }

  Equations { upper, inverses }
}

inline fn Equations.solve(self, take sums: Terms) -> Surface {
  for pivot in 0..term_count {
    for i in 0..term_count {
      if i > pivot { sums[i] -= @upper[pivot][i] * @inverses[pivot] * sums[pivot] }
    }
  }

  // Each term is rounded before the lower ones are found, so they make up for most of its error.
  var terms = [0.0; term_count]
  for i in reverse 0..term_count {
    var rest = sums[i] * F64(1 << fraction_bits)
    for j in reverse 0..term_count {
      if j > i { rest -= @upper[i][j] * terms[j] }
    }

    terms[i] = (rest * @inverses[i] + 0.5).floor()
  }

  Surface {
    one: term_of(terms[0]),
    x: term_of(terms[1]),
    y: term_of(terms[2]),
    xx: term_of(terms[3]),
    xy: term_of(terms[4]),
    yy: term_of(terms[5]),
  }
}

inline fn term_of(whole: F64) -> Term { whole.to_int_clamped(-term_limit, term_limit - 1) }

type Columns = [F64; tile_side]

// powers[n][x] is x to the power of n.
const powers: [Columns; 5] = powers_table()

fn powers_table() -> [Columns; 5] {
  var found = [[0.0; tile_side]; 5]
  for n in 0..5 {
    for x in 0..tile_side { found[n][x] = F64(x).powi(n) }
  }

  found
}

// For each term, adds up the marked values times that term's powers of x and y.
inline fn weighted_sums(
  values: Levels,
  rows: Span,
  marked: Marks,
  origin: Level,
) -> [F64; term_count] {
  var by_column = [[0.0; tile_side]; 3]
  for y in 0..rows {
    (bits, first, second) = (Int(marked[y]), powers[1][y], powers[2][y])
    for x in 0..tile_side {
      value = if has_bit(bits, x) { F64(values[y][x] - origin) } else { 0.0 }
      by_column[0][x] += value
      by_column[1][x] = value.mul_add(first, by_column[1][x])
      by_column[2][x] = value.mul_add(second, by_column[2][x])
    }
  }

  var sums = [0.0; term_count]
  for i in 0..term_count { sums[i] = dot(by_column[y_powers[i]], powers[x_powers[i]]) }
  sums
}

// It adds by halves, since one running sum would have to wait for each addition.
inline fn dot(left: Columns, right: Columns) -> F64 {
  var eight = [0.0; 8], four = [0.0; 4]
  for x in 0..8 { eight[x] = left[x] * right[x] + left[x + 8] * right[x + 8] }
  for x in 0..4 { four[x] = eight[x] + eight[x + 4] }
  (four[0] + four[2]) + (four[1] + four[3])
}

// Item n is a sum of x to the power of n. Only five are used, but eight fill a vector.
type Moments = [F64; 8]

// The moments of each set of columns, in each quarter of a row.
const quarter_moments: [[Moments; 16]; 4] = quarter_moments_table()

fn quarter_moments_table() -> [[Moments; 16]; 4] {
  var found = [[[0.0; 8]; 16]; 4]
  for x in 0..tile_side {
    for bits in 0..16 {
      if not has_bit(u32(bits), x % 4) { continue }
      for n in 0..5 { found[x / 4][bits][n] += powers[n][x] }
    }
  }

  found
}

// Item [m][n] is the sum, over the marked corners, of y to the power of m times x to that of n.
inline fn moments_of(marked: Marks) -> [Moments; 5] {
  var moments = [[0.0; 8]; 5]
  for y in 0..tile_side {
    var row = [0.0; 8]
    for quarter in 0..4 {
      bits = Int(marked[y] >> (4 * quarter)) & 15
      for n in 0..8 { row[n] += quarter_moments[quarter][bits][n] }
    }

    for m in 0..5 {
      for n in 0..8 { moments[m][n] = row[n].mul_add(powers[m][y], moments[m][n]) }
    }
  }

  moments
}
