// Times `balance`.

import riverflow { Balanced, Leak, Model, Report, Tolerance }
import ./smooth_error { Error }

pub type Outcome = balanced(Balanced) | leak(Leak)
pub data Timed { outcome: Outcome, time: Duration }

// Prints the time too.
pub fn timed(name: Str, given: Model, tolerance: Tolerance) -> Timed {
  start = Clock.monotonic()
  outcome = Outcome.balanced(riverflow.balance(given, tolerance)) catch Leak(leak) { :leak(leak) }
  time = Clock.monotonic() - start
  Console.print("{name}: {time.ms()} ms")
  if time > 2m { panic("it should take seconds, not minutes") }
  Timed { outcome, time }
}

pub fn Timed.balanced(take self) -> Balanced {
  match take @outcome {
    :balanced(balanced) => balanced
    :leak(leak) => panic("it should have been balanced, but {leak}")
  }
}

pub fn Timed.leak(take self) -> Leak {
  match take @outcome {
    :balanced(_) => panic("a leak was missed")
    :leak(leak) => leak
  }
}

// A model with no error, and how long that takes to balance.
pub type Trial { name: Text, sound: Model, time: Duration }

pub fn Trial.new(name: Str, take sound: Model) -> Trial {
  time = time_with_no_error(name, sound)
  Trial { name, sound, time }
}

// Panics if the error makes balancing take over ten times as long. The machine may be busy, so a
// slow run gets two more tries, each beside a fresh time for no error.
pub fn Trial.run(self, error: Error, tolerance: Tolerance) -> Report {
  given = error.added_to(@sound)
  for attempt in 0..3 {
    sound_time = if attempt == 0 { @time } else { time_with_no_error(@name, @sound) }
    run = timed("{@name} with {error} and a tolerance of {tolerance}", given, tolerance)
    is_quick = run.time <= sound_time * 10
    report = run.balanced().report
    if is_quick { return report }
  }

  panic("it should take at most ten times as long as with no error")
}

fn time_with_no_error(name: Str, sound: Model) -> Duration {
  run = timed("{name} with no error", sound, 1)
  time = run.time
  _ = run.balanced()
  time
}
