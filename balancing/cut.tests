import ../tests/samples { ditch }

fn cut_of(is_west_short: Bool, is_east_short: Bool) -> Cut {
  Cut { is_short: List.filled(3, [is_west_short, is_east_short]) }
}

expect cut_of(true, false).shows_least(ditch([11, 11, 11]), ditch([10, 13, 10]), 2)

test "no cut excuses a rim change that's larger than it has to be" {
  cut = cut_of(each(false, true), each(false, true))
  expect not cut.shows_least(ditch([12, 12, 12]), ditch([10, 13, 10]), 2)
}
