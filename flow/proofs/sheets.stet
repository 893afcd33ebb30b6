// Why a sheet that's drawn from an excerpt of a model agrees with that model.

part of sheets

pub proof fn drawing_is_cut(
  drawn: Model,
  sheet: Sheet,
  excerpt: Excerpt,
  whole: Model,
  datum: Int,
) {
  require stream.has_levels(whole), excerpt.region.grid.fits(whole), excerpt.is_from(whole, datum)
  require is_region_of(excerpt.region, sheet), drawn.is_watertight(), shows(drawn, sheet, excerpt)
  claim is_cut_from(drawn, sheet, whole)

  Cell { x: west, y: south } = sheet.southwest
  prove every y in 0..sheet.height {
    every x in 0..sheet.width {
      is_cell_of(whole, west + x, south + y, drawn.terrain[y][x], drawn.current_at(x, y))
    }
  } by {
    cell_is_known(excerpt, whole, datum, west + x, south + y)
  }
}

pub proof fn flood_is_a_spill(
  cell: Cell,
  sheet: Sheet,
  excerpt: Excerpt,
  whole: Model,
  datum: Int,
) {
  require stream.has_levels(whole), excerpt.region.grid.fits(whole), excerpt.is_from(whole, datum)
  require is_region_of(excerpt.region, sheet),
    has(sheet, cell.x, cell.y),
    excerpt.floods(cell.x, cell.y)
  claim spills_into(whole, cell.x, cell.y)

  cell_is_known(excerpt, whole, datum, cell.x, cell.y)
}

proof fn cell_is_known(excerpt: Excerpt, whole: Model, datum: Int, x: Int, y: Int) {
  require stream.has_levels(whole), excerpt.region.grid.fits(whole), excerpt.is_from(whole, datum)
  claim if whole.has(x, y) and excerpt.region.has(x, y) {
    excerpt.has_cell(x, y, whole.terrain[y][x], whole.current_at(x, y))
  }

  if whole.has(x, y) { stream.flows_are_differences(whole, x, y) }
}
