// Checks each of balancing's rules on random models, with a slow search for the least rim change.

import random
import riverflow { Balanced, Cell, Leak, Model, Steps, Terrain, Tolerance, balance, compress }
import ../balancing/mending
import ../balancing/network { Network, least_limit }
import ./plain

// A flow, and the places that it leads from and to. One of those may be outside the grid.
type Edge { from: Cell, to: Cell, flow: Int }

fn edges_of(model: Model) -> List<Edge> {
  var edges = List<Edge>()
  for y, row in model.eastward {
    for x, flow in row {
      edges.push(Edge { from: Cell { x: x - 1, y }, to: Cell { x, y }, flow })
    }
  }

  for y, row in model.northward {
    for x, flow in row {
      edges.push(Edge { from: Cell { x, y: y - 1 }, to: Cell { x, y }, flow })
    }
  }

  edges
}

fn terrain_at(model: Model, cell: Cell) -> Terrain? { (try model.terrain.get(cell.y)).get(cell.x) }

fn Edge.touches(self, model: Model, terrain: Terrain?) -> Bool {
  terrain_at(model, @from) == terrain or terrain_at(model, @to) == terrain
}

fn wet_edges(model: Model) -> List<Edge> {
  edges_of(model).filter(edge => not edge.touches(model, :land))
}

// Returns the flow into a patch across each of its open edges.
fn inflows(edges: [Edge], patch: [Cell]) -> List<Int> {
  edges
    .filter(edge => patch.has(edge.from) != patch.has(edge.to))
    .map(edge => if patch.has(edge.to) { edge.flow } else { -edge.flow })
}

// Returns those of the cells that are joined to `start` by edges.
fn joined_to(start: Cell, cells: [Cell]) -> List<Cell> {
  var found: List<Cell> = [start], done = 0
  while found.get(done) is some(known) {
    done += 1
    for cell in cells.filter(cell => (cell.x - known.x).abs() + (cell.y - known.y).abs() == 1) {
      found.push_unique(cell)
    }
  }

  found
}

fn wet_cells(model: Model) -> List<Cell> {
  List
    .filled_by(model.width() * model.height(), at => Cell {
      x: at % model.width(),
      y: at / model.width(),
    })
    .filter(cell => terrain_at(model, cell) != :land)
}

// Moves one unit at a time from a surplus to a shortfall, by the path that adds least to the rim
// change. All that's outside the grid is one more place. Returns none if there's no balanced model.
fn least_rim_change(model: Model, tolerance: Int) -> Int? {
  outside = model.width() * model.height()
  edges = wet_edges(model)
  ends = edges.map(edge => [edge.from, edge.to].map(cell => {
    if terrain_at(model, cell) is none { outside } else { cell.y * model.width() + cell.x }
  }))

  var surplus = List.filled(outside + 1, 0), changes = List.filled(edges.size, 0)
  for number, edge in edges {
    surplus[ends[number][0]] -= edge.flow
    surplus[ends[number][1]] += edge.flow
  }

  var total = edges_of(model)
    .filter(edge => edge.touches(model, :land) and edge.touches(model, none))
    .sum(edge => edge.flow.abs())
  while surplus.find_where(amount => amount > 0) is some(start) {
    var costs = List.filled(outside + 1, no_path), came_by = List.filled(outside + 1, (0, 0, 0))
    costs[start] = 0
    var has_improved = true
    while replace(edit has_improved, false) {
      for number, change in changes {
        pair = ends[number]
        for (from, to, step) in [(pair[0], pair[1], 1), (pair[1], pair[0], -1)] {
          if costs[from] == no_path or (change + step).abs() > tolerance { continue }
          toll = if pair.has(outside) { (change + step).abs() - change.abs() } else { 0 }
          if costs[from] + toll >= costs[to] { continue }
          costs[to] = costs[from] + toll
          came_by[to] = (from, number, step)
          has_improved = true
        }
      }
    }

    places = List.filled_by(outside + 1, at => at)
    var at =
      try places.filter(end => surplus[end] < 0 and costs[end] < no_path).min_by(end => costs[end])
    total += costs[at]
    surplus[at] += 1
    surplus[start] -= 1
    while at != start {
      (from, number, step) = came_by[at]
      changes[number] += step
      at = from
    }
  }

  total
}

const no_path = 1000

fn check_balanced(given: Model, tolerance: Int, balanced: Balanced) {
  Balanced { model, report } = balanced
  expect model.terrain == given.terrain
  expect compress(model, Steps { water: 1, habitat: 1 }) succeeds
  (before, after) = (edges_of(given), edges_of(model))
  changes = List.filled_by(before.size, at => {
    Edge { ..before[at], flow: (after[at].flow - before[at].flow).abs() }
  })

  expect report.flows_changed == changes.count(edge => edge.flow > 0)
  expect changes.map(edge => edge.flow).max() == report.largest_change
  expect report.largest_change <= tolerance
  expect report.rim_change
    == changes.filter(edge => edge.touches(given, none)).sum(edge => edge.flow)

  var left = wet_cells(given)
  while left.first() is some(start) {
    body = joined_to(start, left)
    left.retain(cell => not body.has(cell))
    is_sound = body.all(cell => inflows(before, [cell]).sum() == 0)
      and inflows(before.filter(edge => edge.touches(given, :land)), body).all(flow => flow == 0)
    if is_sound {
      expect body.all(cell => inflows(changes, [cell]).all(change => change == 0))
    }
  }
}

fn check_leak(given: Model, tolerance: Int, leak: Leak) {
  expect leak.cells == wet_cells(given).filter(cell => leak.cells.has(cell))
  expect joined_to(leak.cells[0], leak.cells).size == leak.cells.size
  edges = wet_edges(given)
  open = inflows(edges, leak.cells)
  expect leak.surplus == open.sum() and leak.open_edges == open.size
  expect leak.surplus.abs() > tolerance * leak.open_edges
  own = leak.cells.map(cell => inflows(edges, [cell]).sum() * open.sum().sign())
  expect leak.cells.find(leak.worst_cell) == own.find_where(surplus => own.max() == surplus)
}

// Returns still water with noise in it, which is often near the most that the tolerance can mend.
fn noisy_pool(seed: u64) -> (Model, Tolerance) {
  var rng = random.new(seed)
  (width, height, tolerance) = (1 + rng.below(8), 1 + rng.below(8), rng.below(4))
  (dryness, rarity, noise) = (rng.below(5), 1 + rng.below(6), 1 + rng.below(2 * tolerance + 2))
  terrain = List.filled_by(height, _ => List.filled_by(width, _ => {
    if rng.below(10) < dryness { Terrain.land } else { [Terrain.water, :habitat][rng.below(2)] }
  }))

  var model = Model { terrain, eastward: [], northward: [] }
  for (east, north) in [(1, 0), (0, 1)] {
    flows = List.filled_by(height + north, y => List.filled_by(width + east, x => {
      edge = Edge { from: Cell { x: x - east, y: y - north }, to: Cell { x, y }, flow: 0 }
      most = if edge.touches(model, :land) { tolerance } else { noise }
      if rng.below(rarity) == 0 { rng.below(2 * most + 1) - most } else { 0 }
    }))

    if east == 1 { model.eastward = flows } else { model.northward = flows }
  }

  (model, tolerance)
}

fn scaled(rows: [List<Int>], unit: Int) -> List<List<Int>> {
  rows.map(row => row.map(flow => flow * unit))
}

test "balancing keeps every rule, in small units or large ones" (seed: u64) {
  (small, small_tolerance) = noisy_pool(seed)
  least = least_rim_change(small, small_tolerance)
  for unit in [1, 1_000_000_000_000_003] {
    model = Model {
      ..small,
      eastward: scaled(small.eastward, unit),
      northward: scaled(small.northward, unit),
    }

    tolerance = small_tolerance * unit
    balanced = balance(model, tolerance) catch Leak(leak) {
      expect least is none
      check_leak(model, tolerance, leak)
      continue
    }

    check_balanced(model, tolerance, balanced)
    expect least is some(change) and balanced.report.rim_change == change * unit
  }
}

// A small grid seldom gets an estimate from coarser graphs, so this makes one whenever it can.
fn as_if_large(model: Model, tolerance: Tolerance) -> Balanced {
  var search = Network.new(model, tolerance)
  evidence = {
    first_limit = if search.can_estimate() { search.estimate() } else { least_limit }
    search.finish(first_limit)
  } catch trap {
    fail mending.checked_leak(model, tolerance, search, trap)
  }

  mending.checked_model(model, tolerance, search, evidence)
}

test "so does the search for large grids" (seed: u64) {
  (model, tolerance) = noisy_pool(seed)
  least = least_rim_change(model, tolerance)
  balanced = as_if_large(model, tolerance) catch Leak(leak) {
    expect least is none
    check_leak(model, tolerance, leak)
    return
  }

  check_balanced(model, tolerance, balanced)
  expect least == balanced.report.rim_change
}

// Returns water with rocks and a bank in it, and an error that's smooth, noisy or both. The
// tolerance is often near the least that would do.
fn wavy_pool(seed: u64) -> (Model, Tolerance) {
  var rng = random.new(seed)
  (width, height, bank) = (1 + rng.below(40), 1 + rng.below(30), rng.below(60))
  dryness = [0, 2, 30][rng.below(3)]
  terrain = List.filled_by(height, y => List.filled_by(width, _ => {
    if y == bank or rng.below(100) < dryness { Terrain.land } else { :water }
  }))

  var model = plain.model_of(terrain, List.filled(height + 1, List.filled(width + 1, 0)))
  (size, noise) = (rng.below(1 << [2, 7, 40, 49][rng.below(4)]), rng.below(3))
  (across, up, shift) = (rng.float() / 3.0, rng.float() / 3.0, 6.0 * rng.float())
  for edge in wet_edges(model) {
    wave = F64(size) * (shift + across * F64(edge.to.x) + up * F64(edge.from.y)).sin()
    add_flow(
      edit model,
      edge,
      (wave.to_int() else panic("a wave is finite")) + rng.below(noise + 1),
    )
  }

  (model, (size + noise) * [6, 9, 10, 10, 12, 100][rng.below(6)] / 10)
}

test "an estimate doesn't change the least rim change, or whether there's a leak" (seed: u64) {
  (model, tolerance) = wavy_pool(seed)
  usual = balance(model, tolerance) catch Leak(_) {
    expect as_if_large(model, tolerance) fails Leak { .. }
    return
  }

  expect as_if_large(model, tolerance).report.rim_change == usual.report.rim_change
}

fn add_flow(edit model: Model, edge: Edge, amount: Int) {
  edit flows = if edge.from.y == edge.to.y { model.eastward } else { model.northward }
  flows[edge.to.y][edge.to.x] += amount
}

// Whether a cell that's off by `surplus` would be one of those, or could be paired with one.
fn clashes(off: [(Cell, Int)], cell: Cell, surplus: Int) -> Bool {
  off.any(((other, amount)) => {
    other == cell
      or (amount == -surplus and (other.x - cell.x).abs() + (other.y - cell.y).abs() == 1)
  })
}

// A bank divides the grid. West of it there are only lone wrong flows. East of it there may be
// noise, which mustn't matter to the west.
test "lone wrong flows are put back, and nothing else in their water changes" (seed: u64) {
  var rng = random.new(seed)
  (bank, height, dryness) = (2 + rng.below(20), 1 + rng.below(20), rng.below(5))
  tolerance = 1 + rng.below(1 << rng.below(50))
  terrain = List.filled_by(height, _ => List.filled_by(bank + 6, x => {
    if x == bank or rng.below(10) < dryness { Terrain.land } else { :water }
  }))

  sound = plain.model_of(terrain, List.filled(height + 1, List.filled(terrain[0].size + 1, 0)))
  var given = copy sound, off = List<(Cell, Int)>()
  (rarity, has_noise) = (1 + rng.below(30), rng.below(2) == 0)
  for edge in wet_edges(sound) {
    error = (1 + rng.below(tolerance)) * (2 * rng.below(2) - 1)
    if edge.to.x > bank {
      if has_noise { add_flow(edit given, edge, error) }
    } else if rng.below(rarity) == 0
        and not edge.touches(sound, none)
        and not (clashes(off, edge.from, -error) or clashes(off, edge.to, error)) {
      add_flow(edit given, edge, error)
      off.extend([(edge.from, -error), (edge.to, error)])
    }
  }

  for balanced in [balance(given, tolerance), as_if_large(given, tolerance)] {
    expect edges_of(balanced.model).all(edge => edge.flow == 0 or edge.to.x > bank)
  }
}
