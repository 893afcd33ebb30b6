// Measures how far a model's flows are from the given ones.

import ../flow/model { Model }

// `rim_change` is the sum of the sizes of the changes to flows across the rim, which can be too
// large for an Int.
pub data Report { flows_changed: Int, largest_change: Int, rim_change: i128 }

pub spec fn has_same_grid(changed: Model, given: Model) -> Bool {
  given.has_right_shape() and changed.has_right_shape() and changed.terrain == given.terrain
}

// Whether two models have the same terrain, and no flow differs by more than `most`.
pub spec fn is_within(changed: Model, given: Model, most: Int) -> Bool {
  has_same_grid(changed, given)
    and are_within(changed.eastward, given.eastward, most)
    and are_within(changed.northward, given.northward, most)
}

spec fn are_within(changed: [List<Int>], given: [List<Int>], most: Int) -> Bool {
  every y, row in changed {
    every x in 0..row.size { -most <= change_at(changed, given, x, y) <= most }
  }
}

pub spec fn change_at(changed: [List<Int>], given: [List<Int>], x: Int, y: Int) -> Int {
  flow_at(changed, x, y) - flow_at(given, x, y)
}

spec fn flow_at(rows: [List<Int>], x: Int, y: Int) -> Int {
  if 0 <= y < rows.size and 0 <= x < rows[y].size { rows[y][x] } else { 0 }
}

spec fn changes_in(changed: [List<Int>], given: [List<Int>]) -> Int {
  range_list(0, changed.size).sum(y => changes_in_row(changed, given, y))
}

spec fn changes_in_row(changed: [List<Int>], given: [List<Int>], y: Int) -> Int {
  row = changed.get(y) else return 0
  range_list(0, row.size).count(x => change_at(changed, given, x, y) != 0)
}

pub spec fn rim_change_of(changed: Model, given: Model) -> Int {
  range_list(0, given.height()).sum(y => change_to_row(changed, given, y))
    + range_list(0, given.width()).sum(x => change_to_column(changed, given, x))
}

// The sizes of the changes at a row's two ends.
pub spec fn change_to_row(changed: Model, given: Model, y: Int) -> Int {
  magnitude(change_at(changed.eastward, given.eastward, 0, y))
    + magnitude(change_at(changed.eastward, given.eastward, given.width(), y))
}

pub spec fn change_to_column(changed: Model, given: Model, x: Int) -> Int {
  magnitude(change_at(changed.northward, given.northward, x, 0))
    + magnitude(change_at(changed.northward, given.northward, x, given.height()))
}

pub spec fn magnitude(change: Int) -> Int { max(change, -change) }

pub spec fn describes(report: Report, changed: Model, given: Model) -> Bool {
  report.flows_changed
      == changes_in(changed.eastward, given.eastward)
        + changes_in(changed.northward, given.northward)
    and is_within(changed, given, report.largest_change)
    and not is_within(changed, given, report.largest_change - 1)
    and report.rim_change == rim_change_of(changed, given)
}

pub fn compare(changed: Model, given: Model) -> Report {
  proved require has_same_grid(changed, given)
  claim describes(result, changed, given)

  count = count_changes(changed.eastward, given.eastward)
    + count_changes(changed.northward, given.northward)
  largest = max(
    largest_change(changed.eastward, given.eastward),
    largest_change(changed.northward, given.northward),
  )

  Report {
    flows_changed: Int.of(count) else panic("a model's flows fit in memory"),
    largest_change: Int.of(largest) else panic("no flow changes by more than the tolerance"),
    rim_change: sum_rim_changes(changed, given),
  }
}

spec fn have_same_sizes(rows: [List<Int>], others: [List<Int>]) -> Bool {
  rows.size == others.size and every y, row in rows { row.size == others[y].size }
}

fn count_changes(changed: [List<Int>], given: [List<Int>]) -> i128 {
  proved require have_same_sizes(changed, given)
  claim result == changes_in(changed, given)

  var count: i128 = 0
  for y, row in changed {
    var in_row = 0
    for x, flow in row {
      invariant in_row == range_list(0, x).count(each => change_at(changed, given, each, y) != 0)

      if flow != given[y][x] { in_row += 1 }
    }

    count += in_row
  }

  count
}

fn largest_change(changed: [List<Int>], given: [List<Int>]) -> i128 {
  proved require have_same_sizes(changed, given)
  claim are_within(changed, given, result)
  claim result == 0 or (result > 0 and not are_within(changed, given, result - 1))

  var largest: i128 = 0
  for y, row in changed {
    for x, flow in row { largest = max(largest, size_of_change(flow, given[y][x])) }
  }

  largest
}

fn sum_rim_changes(changed: Model, given: Model) -> i128 {
  proved require has_same_grid(changed, given)
  claim result == rim_change_of(changed, given)

  (width, height) = (given.width(), given.height())
  var total: i128 = 0
  for y in 0..height {
    invariant total == range_list(0, y).sum(each => change_to_row(changed, given, each))

    total += size_of_change(changed.eastward[y][0], given.eastward[y][0])
      + size_of_change(changed.eastward[y][width], given.eastward[y][width])
  }

  spec in_rows = total
  for x in 0..width {
    invariant total
      == in_rows + range_list(0, x).sum(each => change_to_column(changed, given, each))

    total += size_of_change(changed.northward[0][x], given.northward[0][x])
      + size_of_change(changed.northward[height][x], given.northward[height][x])
  }

  total
}

inline fn size_of_change(flow: Int, given: Int) -> i128 { (i128(flow) - given).abs() }
