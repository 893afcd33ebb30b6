// Turns what's known about one tile into its bytes. This is where the file's datum is added, so the
// rest of the writer only deals with the model's own levels.

part of writing

type TileWriter { datum: Raised, packer: Packer }

fn TileWriter.new(steps: Steps, datum: Raised) -> TileWriter {
  claim result.steps() == steps and result.datum == datum

  TileWriter { datum, packer: Packer.new(steps) }
}

spec fn TileWriter.steps(self) -> Steps { @packer.steps }

spec fn TileWriter.is_for(self, model: Model) -> Bool { is_datum(model, @steps(), @datum) }

spec fn is_datum(model: Model, steps: Steps, datum: Int) -> Bool {
  opaque

  claim if result { datum == datum_of(model, steps) }

  datum == datum_of(model, steps) and (datum == 0 or can_be_raised(model, datum))
}

// Replaces `tile` with one that's all land.
inline fn TileWriter.write_dry(self, level: Amount, edit tile: List<u8>) fails Unsound {
  claim succeeds == stream.is_raised(level + @datum)
  claim if succeeds {
    0 < tile.size <= window_size and every draft: Draft {
      not draft.is_dry(level + @datum) or stores(tile, draft, @steps())
    }
  }

  packing.write_dry(edit tile, Raised.of(level + @datum) else fail Unsound {})
}

// Replaces `tile` with any other.
inline fn TileWriter.write_wet(
  edit self,
  model: ProofOnly<Model>,
  place: ProofOnly<Tile>,
  sketch: Sketch,
  edit tile: List<u8>,
) fails Unsound {
  spec steps = old @steps()
  proved require place.grid.fits(model) and place.is_aligned() and @is_for(model)
  proved require sketch.is_of(model, place.x, place.y, cell_rows(model, place.y))
  claim if succeeds {
    0 < tile.size <= window_size and is_tile(tile, model, steps, number_of(model, place))
  }

  claim @steps() == steps and @datum == old @datum
  claim if is_acceptable(model) { succeeds }

  // Only a sheet has a datum, so any other model is spared the time that copying its levels takes.
  if @datum == 0 {
    pack(model, place, proof_only(sketch), Draft.of(sketch, sketch.levels), edit @packer, edit tile)
  } else {
    levels = raised_levels(sketch, @datum) else fail Unsound {}
    pack(model, place, proof_only(sketch), Draft.of(sketch, levels), edit @packer, edit tile)
  }
}

inline fn pack(
  model: ProofOnly<Model>,
  place: ProofOnly<Tile>,
  sketch: ProofOnly<Sketch>,
  draft: Draft,
  edit packer: Packer,
  edit tile: List<u8>,
) fails Unsound {
  spec steps = old packer.steps
  proved require place.grid.fits(model) and place.is_aligned()
  proved require sketch.is_of(model, place.x, place.y, cell_rows(model, place.y))
  proved require draft.is_raised_from(sketch, datum_of(model, steps))
  claim if succeeds {
    0 < tile.size <= window_size and is_tile(tile, model, steps, number_of(model, place))
  }

  claim packer.steps == steps
  claim if is_acceptable(model) { succeeds }

  proof land_leaves_a_spare_corner(sketch, draft, datum_of(model, steps), model, place.x, place.y)
  if not draft.has_spare_corner() { fail Unsound {} }  // A watertight model always leaves one.
  packer.write(edit tile, draft)
  proof wet_tile_is_right(model, steps, place, sketch, draft, tile)
}
