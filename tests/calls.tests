// Short ways for the tests to make the package's calls.

import riverflow { Model, Packed, Preference, Refusal, Steps, compress }
import ./samples { usual }

// The test runs once with a quick file, and once with a small one.
pub fn opened(model: Model) -> Packed { Packed.open(compress(model, usual, each(Preference.all))) }

pub fn round_trip(model: Model, steps: Steps, prefer: Preference = :quick) -> Model {
  packed = Packed.open(compress(model, steps, prefer))
  expect packed.steps() == steps
  packed.decompress()
}

pub fn refusal_of(attempt: fn() fails Refusal) -> Refusal? {
  attempt() catch reason { return reason }
  none
}

pub fn words_for<E: Shown>(attempt: fn() fails E) -> Text {
  attempt() catch reason { return "{reason}" }
  panic("it wasn't refused")
}
