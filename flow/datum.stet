// Chooses a file's datum, which is the level that it gives corner (0, 0).
//
// That's 0, unless the model could be a sheet of a file with the same steps. A sheet's levels count
// from its own first corner, so they're only whole steps once the right datum is added to them.
// With that, rounding changes nothing.

import ./model { Model, Terrain, max_flow }
import ./stream {
  Amount, Raised, Step, Steps, are_west_levels, is_raised, level_of, west_levels_of,
}

pub spec fn datum_of(model: Model, steps: Steps) -> Int {
  opaque

  if not model.has_right_shape() { return 0 }
  if west_levels_of(model) is some(levels) { choose(model, steps, levels) } else { 0 }
}

pub spec fn can_be_raised(model: Model, amount: Int) -> Bool {
  every y in 0..model.height() + 1 {
    every x in 0..model.width() + 1 { is_raised(level_of(model, x, y) + amount) }
  }
}

// The model needn't be sound.
pub fn choose(model: Model, steps: Steps, west_levels: [Amount]) -> Raised {
  proved require are_west_levels(model, west_levels)
  claim result == 0 or can_be_raised(model, result)
  claim never panics
  claim terminates

  sheet_datum(model, steps, west_levels) catch _ { 0 }
}

// No file could give the model as a sheet, or a level is over max_flow.
data NoDatum {}

fn sheet_datum(model: Model, steps: Steps, west_levels: [Amount]) -> Raised fails NoDatum {
  proved require are_west_levels(model, west_levels)
  claim fails or result == 0 or can_be_raised(model, result)

  inside = remainders_inside(model, steps, west_levels)
  if inside.are_zero() { return 0 }

  // No file's rounded levels are further from 0 than this.
  reach = max_flow + steps.water / 2
  (lowest, highest) = extremes(model, west_levels)

  // The sheet doesn't start at the file's first corner, so the file has more to its south or west.
  for rim in [south_rim(model), west_rim(model, west_levels)] {
    remainders = inside.with_rim(rim) else continue
    if remainders.datum_between(-reach - lowest, reach - highest) is some(datum) { return datum }
  }

  fail NoDatum {}
}

// What's left over when a corner's level is divided by its step. In a sheet, that's the same for
// all the corners that have the same step. Each is none until it's known.
type Remainders { steps: Steps, water: Amount? = none, habitat: Amount? = none }

fn Remainders.fit_water(self, level: Amount) -> Bool { @water == level.floor_mod(@steps.water) }

fn Remainders.fit_habitat(self, level: Amount) -> Bool {
  @habitat == level.floor_mod(@steps.habitat)
}

fn Remainders.is_known(self, terrain: Terrain) -> Bool {
  (if terrain is :water { @water } else { @habitat }) is not none
}

// Whether those that are known so far are zero.
fn Remainders.are_zero(self) -> Bool { (@water else 0) == 0 and (@habitat else 0) == 0 }

// The datum is then 0, whether or not the other corners fit.
fn Remainders.are_both_zero(self) -> Bool { @water == 0 and @habitat == 0 }

// Takes a step's remainder from a level, if it isn't yet known.
fn Remainders.learn(edit self, level: Amount, terrain: Terrain) {
  if terrain is :water and @water is none {
    @water = level.floor_mod(@steps.water)

    // This saves looking for habitat.
    if @steps.water % @steps.habitat == 0 and @habitat is none {
      @habitat = level.floor_mod(@steps.habitat)
    }
  }

  if terrain is :habitat and @habitat is none { @habitat = level.floor_mod(@steps.habitat) }
}

// Returns the remainders of the corners that a file rounds, or just enough of them to show that the
// datum is 0. Other rivers mustn't be slowed, so it starts in the middle, where water is likeliest.
fn remainders_inside(model: Model, steps: Steps, west_levels: [Amount]) -> Remainders
    fails NoDatum {
  proved require are_west_levels(model, west_levels)

  var found = Remainders { steps }, skipped = List<Size>()
  for number in 1..model.height() {
    y = 1 + (number + model.height() / 2) % (model.height() - 1)
    if found.needs_row(model, y) {
      found.learn_row(model, y, west_levels[y])
    } else {
      skipped.push(y)
    }

    if found.are_both_zero() { return found }
  }

  // A row that was skipped while the remainders were zero may matter now that one isn't.
  if not found.are_zero() {
    for y in skipped {
      if found.needs_row(model, y) { found.learn_row(model, y, west_levels[y]) }
    }
  }

  found
}

// Whether a row of corners has to be read. While the remainders are zero, a corner that doesn't fit
// them would only leave the datum at 0, so all that matters is a corner that gives a new one.
fn Remainders.needs_row(self, model: Model, y: Size) -> Bool {
  proved require model.has_right_shape() and 0 < y < model.height()

  [Terrain.water, :habitat].any(terrain => {
    not (@is_known(terrain) and @are_zero())
      and has_corner(model.terrain[y - 1], model.terrain[y], terrain)
  })
}

// A corner that doesn't fit either gives a remainder that wasn't known, or shows that the model
// isn't a sheet.
fn Remainders.learn_row(edit self, model: Model, y: Size, first: Amount) fails NoDatum {
  proved require model.has_right_shape() and 0 < y < model.height()

  var last = RowCorner { x: 0, level: first, terrain: :land }
  while not @are_both_zero() {
    decreases model.width() - last.x

    last = @next_misfit(model, y, last) else return
    if @is_known(last.terrain) { fail NoDatum {} }
    @learn(last.level, last.terrain)
  }
}

// `terrain` is the one whose step the corner has.
data RowCorner { x: Size, level: Amount, terrain: Terrain }

// Goes east from one corner to the next that's rounded, and doesn't have its step's remainder.
fn Remainders.next_misfit(self, model: Model, y: Size, start: RowCorner) -> RowCorner?
    fails NoDatum {
  proved require model.has_right_shape() and 0 < y < model.height()
  claim if succeeds and result is some(corner) { start.x < corner.x < model.width() }

  (south, north) = (model.terrain[y - 1][..], model.terrain[y][..])
  var level = start.level
  for x in start.x + 1..model.width() {
    level = checked_level(i128(level) - model.northward[y][x - 1])
    if touches(south, north, x, :land) { continue }
    terrain = if touches(south, north, x, :habitat) { Terrain.habitat } else { :water }
    fits = if terrain is :water { @fit_water(level) } else { @fit_habitat(level) }
    if not fits { return RowCorner { x, level, terrain } }
  }

  none
}

// Whether a row has a corner that's rounded by that terrain's step. With no early exit, the loop
// tests a whole vector of them at a time.
simd fn has_corner(south: [Terrain], north: [Terrain], terrain: Terrain) -> Bool {
  proved require south.size == north.size

  is_habitat = terrain is :habitat
  var found = u8(0)
  for x in 1..south.size {
    found |= u8(not touches(south, north, x, :land))
      & u8(touches(south, north, x, :habitat) == is_habitat)
  }

  found != 0
}

inline fn touches(south: [Terrain], north: [Terrain], x: Size, terrain: Terrain) -> Bool {
  require 1 <= x < south.size and south.size == north.size

  to_the_south = u8(south[x - 1] == terrain) | u8(south[x] == terrain)
  to_the_south | u8(north[x - 1] == terrain) | u8(north[x] == terrain) != 0
}

// The levels along one side of a model, and the terrain between them.
data Rim { levels: List<Amount>, terrain: List<Terrain> } where levels.size == terrain.size + 1

// Returns remainders that would let a file have another row of cells outside that rim.
fn Remainders.with_rim(self, rim: Rim) -> Remainders? {
  level = @first_misfit(rim) else return self
  var more = self
  for terrain in Terrain.all { more.learn(level, terrain) }
  if more.first_misfit(rim) is none { more } else { none }
}

// The first level on a rim that no terrain outside it could explain. A cell there may be land if no
// water crosses to it, or habitat if both of its corners suit that, and is otherwise water.
fn Remainders.first_misfit(self, rim: Rim) -> Amount? {
  for at in 1..rim.terrain.size {
    level = rim.levels[at]
    if rim.may_hold(at) { continue }
    is_habitat = rim.terrain[at - 1] is :habitat or rim.terrain[at] is :habitat
    if not is_habitat and @fit_water(level) { continue }
    may_be_habitat = is_habitat
      or [at - 1, at + 1].any(next => rim.may_hold(next) or @fit_habitat(rim.levels[next]))
    if not (may_be_habitat and @fit_habitat(level)) { return level }
  }

  none
}

// Whether a corner could touch the file's own rim, or land, and so have any level.
fn Rim.may_hold(self, at: Size) -> Bool {
  proved require at < @levels.size

  at == 0 or at == @terrain.size or @levels[at - 1] == @levels[at] or @levels[at + 1] == @levels[at]
}

// Of the datums in that range that suit both remainders, returns the nearest to 0, which packs
// best.
fn Remainders.datum_between(self, least: Raised, most: Raised) -> Raised? {
  claim if result is some(datum) { least <= datum <= most }

  (water_step, water) = if @water is some(left) { (@steps.water, left) } else { (1, 0) }
  (habitat_step, habitat) = if @habitat is some(left) { (@steps.habitat, left) } else { (1, 0) }
  (one, period) = try common_solution(-water, water_step, -habitat, habitat_step)
  above = one.floor_mod(period)
  nearest = try [above, above - period].filter(each => least <= each <= most).min_by(n => n.abs())
  Raised(nearest)
}

// Finds a number that's `a` plus a multiple of `m`, and `b` plus a multiple of `n`, by the Chinese
// remainder theorem. Returns it, and how far apart such numbers are.
fn common_solution(a: Amount, m: Step, b: Amount, n: Step) -> (i128, i128)? {
  divisor = m.gcd(n)
  if (b - a) % divisor != 0 { return none }
  count = n / divisor
  times = i128((b - a) / divisor) * inverse(m / divisor, count) % count
  (a + times * m, i128(count) * m)
}

// By Euclid's algorithm, returns what to multiply a number by, so that it's 1 plus a multiple of
// `modulus`. The two have no common factor.
fn inverse(number: Step, modulus: Step) -> Amount {
  var last: (Amount, Amount) = (modulus, 0), next: (Amount, Amount) = (number, 1)
  while next.0 > 0 {
    decreases next.0

    factor = (last.1 - i128(last.0 / next.0) * next.1) % modulus
    (last, next) = (next, (last.0 % next.0, Amount(factor)))
  }

  last.1
}

fn south_rim(model: Model) -> Rim fails NoDatum {
  proved require model.has_right_shape()

  var levels: List<Amount> = [0]
  for x, flow in model.northward[0] { levels.push(checked_level(i128(levels[x]) - flow)) }
  Rim { levels, terrain: model.terrain[0] }
}

fn west_rim(model: Model, levels: [Amount]) -> Rim {
  proved require model.has_right_shape() and levels.size == model.height() + 1

  Rim { levels: copy levels, terrain: List.filled_by(model.height(), y => model.terrain[y][0]) }
}

// Returns the lowest level and the highest.
fn extremes(model: Model, west_levels: [Amount]) -> (Amount, Amount) fails NoDatum {
  proved require are_west_levels(model, west_levels)
  claim if succeeds { result.0 <= 0 <= result.1 }
  claim fails or every y in 0..model.height() + 1 {
    every x in 0..model.width() + 1 { result.0 <= level_of(model, x, y) <= result.1 }
  }

  var lowest: Amount = 0, highest: Amount = 0
  for y, flows in model.northward {
    var level = west_levels[y]
    (lowest, highest) = (min(lowest, level), max(highest, level))
    for x, flow in flows {
      invariant level == level_of(model, x, y)
      invariant every row in 0..y + 1 {
        every at in 0..(if row < y { model.width() } else { x }) + 1 {
          lowest <= level_of(model, at, row) <= highest
        }
      }

      level = checked_level(i128(level) - flow)
      (lowest, highest) = (min(lowest, level), max(highest, level))
    }
  }

  (lowest, highest)
}

inline fn checked_level(level: i128) -> Amount fails NoDatum {
  Amount.of(level) else fail NoDatum {}
}
