// What a run asks of the setter, and the random numbers that each of its puzzles comes from.
import random { Rng }
import ./pattern { ClueCount }
import ./step { Grade }

pub data Request {
  seed: Int,
  grade: Grade? = none,  // With none, any grade will do.
  clue_count: ClueCount? = none,
  max_attempts: Size = 1000,
  max_guesses: Size = 1_000_000,  // for each fill
  trial_guesses: Size = 2000,     // A trial that needs more is dropped, and its clue stays.
}

// Each puzzle has its own stream of the seed's random numbers. Each grade has its own range of
// streams, too wide for any run to leave, so that no grade gives away another's answers.
pub fn Request.stream(self, number: Int) -> Rng {
  range = match @grade {
    none | some(:expert) => 0
    some(:easy) => 1
    some(:medium) => 2
    some(:hard) => 3
  }

  random.stream(@seed, range * streams_per_grade + number)
}

const streams_per_grade = 1_000_000_000_000_000_000
