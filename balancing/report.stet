// Measures how far a model's flows are from the given ones.

import ../flow/model { Model }

// `rim_change` is the sum of the sizes of the changes to flows across the rim, which can be too
// large for an Int.
pub data Report { flows_changed: Int, largest_change: Int, rim_change: i128 }

pub spec fn has_same_grid(changed: Model, given: Model) -> Bool {
  given.has_right_shape() and changed.has_right_shape() and changed.terrain == given.terrain
}

pub fn compare(changed: Model, given: Model) -> Report {
  proved require has_same_grid(changed, given)

  count = count_changes(changed.eastward, given.eastward)
    + count_changes(changed.northward, given.northward)
  largest = max(
    largest_change(changed.eastward, given.eastward),
    largest_change(changed.northward, given.northward),
  )

  Report {
    flows_changed: Int.of(count) else panic("a model's flows fit in memory"),
    largest_change: Int.of(largest) else panic("no flow changes by more than the tolerance"),
    rim_change: sum_rim_changes(changed, given),
  }
}

spec fn have_same_sizes(rows: [List<Int>], others: [List<Int>]) -> Bool {
  rows.size == others.size and every y, row in rows { row.size == others[y].size }
}

fn count_changes(changed: [List<Int>], given: [List<Int>]) -> i128 {
  proved require have_same_sizes(changed, given)

  var count: i128 = 0
  for y, row in changed {
    var in_row = 0
    for x, flow in row {
      if flow != given[y][x] { in_row += 1 }
    }

    count += in_row
  }

  count
}

fn largest_change(changed: [List<Int>], given: [List<Int>]) -> i128 {
  proved require have_same_sizes(changed, given)

  var largest: i128 = 0
  for y, row in changed {
    for x, flow in row { largest = max(largest, size_of_change(flow, given[y][x])) }
  }

  largest
}

fn sum_rim_changes(changed: Model, given: Model) -> i128 {
  proved require has_same_grid(changed, given)

  (width, height) = (given.width(), given.height())
  var total: i128 = 0
  for y in 0..height {
    total += size_of_change(changed.eastward[y][0], given.eastward[y][0])
      + size_of_change(changed.eastward[y][width], given.eastward[y][width])
  }

  for x in 0..width {
    total += size_of_change(changed.northward[0][x], given.northward[0][x])
      + size_of_change(changed.northward[height][x], given.northward[height][x])
  }

  total
}

inline fn size_of_change(flow: Int, given: Int) -> i128 { (i128(flow) - given).abs() }
