// Why the jobs' tiles add up to the whole model.

part of writing

proof fn batches_have_the_tiles(
  model: Model,
  steps: Steps,
  grid: Grid,
  batches: [Batch],
  count: Int,
) {
  spec across = grid.tiles_across()

  require 0 <= count <= batches.size
  require every job in 0..batches.size {
    has_tiles(
      batches[job],
      model,
      steps,
      grid,
      grid.first_band(job) * across,
      grid.first_band(job + 1) * across,
    )
  }

  decreases count

  claim all_tiles(batches[..count]).size == grid.first_band(count) * across
    and are_tiles(all_tiles(batches[..count]), model, steps, grid, 0)

  if count > 0 {
    batches_have_the_tiles(model, steps, grid, batches, count - 1)
  }
}
