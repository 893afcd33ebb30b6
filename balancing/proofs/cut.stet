// Why no balanced model has a smaller rim change than one with a tight cut.
//
// Each edge gets a score. On the rim, that's how much more the other model changes its flow,
// counted outward. Inside, it's the difference between the two models' flows, times a cell's
// height. No cell's scores add up to a net inflow, so the rim's don't either.

part of cut

spec data Contest { cut: Cut, best: Model, other: Model, given: Model, tolerance: Tolerance }

spec fn Contest.is_fair(self) -> Bool {
  opaque

  claim if result { @given.has_right_shape() }

  @cut.is_tight(@best, @given, @tolerance)
    and @best.is_watertight()
    and @other.is_watertight()
    and is_within(@other, @given, @tolerance)
}

spec fn Contest.weighted(self, x: Int, y: Int, flow: Int) -> Int {
  if @given.has(x, y) and @cut.height(@given, x, y) < 0 { -flow } else { flow }
}

spec fn Contest.eastward(self, x: Int, y: Int) -> Int {
  opaque

  best = change_at(@best.eastward, @given.eastward, x, y)
  other = change_at(@other.eastward, @given.eastward, x, y)
  if x == 0 { return magnitude(best) - magnitude(other) }
  if x == @given.width() {
    magnitude(other) - magnitude(best)
  } else {
    @weighted(x, y, other - best)
  }
}

spec fn Contest.northward(self, x: Int, y: Int) -> Int {
  opaque

  best = change_at(@best.northward, @given.northward, x, y)
  other = change_at(@other.northward, @given.northward, x, y)
  if y == 0 { return magnitude(best) - magnitude(other) }
  if y == @given.height() {
    magnitude(other) - magnitude(best)
  } else {
    @weighted(x, y, other - best)
  }
}

spec fn Contest.score_into(self, x: Int, y: Int, side: Side) -> Int {
  match side {
    :west => @eastward(x, y)
    :east => -@eastward(x + 1, y)
    :south => @northward(x, y)
    :north => -@northward(x, y + 1)
  }
}

pub proof fn none_is_better(
  cut: Cut,
  best: Model,
  other: Model,
  given: Model,
  tolerance: Tolerance,
) {
  require cut.is_tight(best, given, tolerance), best.is_watertight()
  require other.is_watertight(), is_within(other, given, tolerance)
  claim rim_change_of(best, given) <= rim_change_of(other, given)

  contest = Contest { cut, best, other, given, tolerance }
  rows_gain_nothing(contest, given.height())
  columns_end_on_the_rim(contest, given.width())
}

spec fn Contest.across(self, width: Int, y: Int) -> Int {
  range_list(0, width).sum(x => @northward(x, y))
}

proof fn columns_end_on_the_rim(contest: Contest, width: Int) {
  require width >= 0, contest.given.height() > 0
  decreases width
  claim contest.across(width, contest.given.height()) - contest.across(width, 0)
    == range_list(0, width).sum(x => report.change_to_column(contest.other, contest.given, x))
      - range_list(0, width).sum(x => report.change_to_column(contest.best, contest.given, x))

  if width > 0 { columns_end_on_the_rim(contest, width - 1) }
}

proof fn rows_gain_nothing(contest: Contest, height: Int) {
  require contest.is_fair(), 0 <= height <= contest.given.height()
  decreases height
  claim contest.across(contest.given.width(), 0) - contest.across(contest.given.width(), height)
    <= range_list(0, height).sum(y => report.change_to_row(contest.other, contest.given, y))
      - range_list(0, height).sum(y => report.change_to_row(contest.best, contest.given, y))

  if height > 0 {
    rows_gain_nothing(contest, height - 1)
    row_gains_nothing(contest, contest.given.width(), height - 1)
  }
}

proof fn row_gains_nothing(contest: Contest, width: Int, y: Int) {
  require contest.is_fair(), 0 <= width <= contest.given.width(), 0 <= y < contest.given.height()
  decreases width
  claim contest.eastward(0, y) + contest.across(width, y)
    <= contest.eastward(width, y) + contest.across(width, y + 1)

  if width > 0 {
    row_gains_nothing(contest, width - 1, y)
    cell_gains_nothing(contest, width - 1, y)
  }
}

proof fn cell_gains_nothing(contest: Contest, x: Size, y: Size) {
  require contest.is_fair(), contest.given.has(x, y)
  claim contest.eastward(x, y) + contest.northward(x, y)
    <= contest.eastward(x + 1, y) + contest.northward(x, y + 1)

  side_is_bounded(contest, x, y, :west)
  side_is_bounded(contest, x, y, :east)
  side_is_bounded(contest, x, y, :south)
  side_is_bounded(contest, x, y, :north)
}

proof fn side_is_bounded(contest: Contest, x: Size, y: Size, side: Side) {
  require contest.is_fair(), contest.given.has(x, y)

  spec best = flow_into(contest.best, Cell { x, y }, side)
  spec other = flow_into(contest.other, Cell { x, y }, side)
  claim contest.score_into(x, y, side) <= contest.weighted(x, y, other - best) by { cases side }

  (next_x, next_y) = (x + side.x, y + side.y)
  prove contest.cut.fits_cell(contest.best, contest.given, contest.tolerance, x, y)
  prove contest.best.is_tight_at(x, y) and contest.other.is_tight_at(x, y)
  prove if contest.given.has(next_x, next_y) {
    contest.best.is_tight_at(next_x, next_y) and contest.other.is_tight_at(next_x, next_y)
  }

  prove magnitude(other - flow_into(contest.given, Cell { x, y }, side)) <= contest.tolerance by {
    cases side
  }
}
