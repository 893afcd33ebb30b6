import riverflow
import ../../flow/model { Terrain, max_flow }
import ../../tests/plain
import ../../tests/samples
import ./writer

fn rewritten(model: Model, steps: Steps) -> List<u8> {
  write(model, steps, riverflow.compress(model, steps))
}

test "any river is written as version 1 wrote it, unless that changed a sheet" (seed: u64) {
  (model, steps) = samples.random_river(seed)
  expect (rewritten(model, steps) == writer.compress(model, steps))
    != plain.needs_a_datum(model, steps)
}

test "dry land that spans several jobs is stored once, as it was in version 1" {
  model = plain.model_of(List.filled(8300, [Terrain.land]), List.filled(8301, [0, 0]))
  steps = Steps { water: 100, habitat: 10 }
  expect rewritten(model, steps) == writer.compress(model, steps)
}

test "the largest flows and steps are written as version 1 wrote them" {
  levels =
    List.filled_by(35, y => List.filled_by(35, x => [0, max_flow, 0, -max_flow][(x + y) % 4]))
  model = plain.model_of(List.filled(34, List.filled(34, Terrain.water)), levels)
  steps = Steps { water: each(1, 3, max_flow * 2 / 3, max_flow), habitat: 1 }
  expect rewritten(model, steps) == writer.compress(model, steps)
}
