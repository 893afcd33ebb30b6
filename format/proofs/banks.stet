// Why it's enough for each job to check the tiles that aren't repeats.

part of banks

proof fn jobs_cover_the_grid(source: Index) {
  spec grid = source.grid

  require every job in 0..grid.job_count() {
    are_checked(source, grid.first_band(job), grid.first_band(job + 1))
  }

  claim source.holds_banks()

  prove every y in 0..grid.height { has_no_first_leak(source, y) } by {
    job = grid.job_of(y)
    prove are_checked(source, grid.first_band(job), grid.first_band(job + 1))
    unfold are_checked(source, grid.first_band(job), grid.first_band(job + 1))
  }

  prove every y in 0..grid.height {
    every x in 0..grid.width { not source.leaks_at(x, y) }
  } by {
    no_leak_without_a_first(source, x, y)
  }
}

proof fn no_leak_without_a_first(source: Index, x: Int, y: Int) {
  require every row in 0..source.grid.height { has_no_first_leak(source, row) }
  decreases max(x + y + 2 * tile_side, 0)
  claim not source.leaks_at(x, y)

  if source.leaks_at(x, y) {
    no_leak_without_a_first(source, x - tile_side, y)
    no_leak_without_a_first(source, x, y - tile_side)
  }
}
