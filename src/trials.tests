// Draws questions about an invented past, and compares the bell's counts with the model's.
import random
import ./asking { ask }
import ./model { Model }
import ./samples { sample_past }

// Ways to ask one thing, and the model's answer to it.
pub data Trial { lines: List<Text>, count: Int }

pub fn check_against_the_model(village: Int, draw: fn(Model, edit random.Rng) -> Trial) {
  past = sample_past(village)
  model = Model(past.events)
  var rng = random.new(village), tolled = 0
  for _ in 0..200 {
    Trial { lines, count } = draw(model, edit rng)
    for line in lines { expect (line, ask(past, line)) == (line, count) }
    if count > 0 { tolled += 1 }
  }

  // Agreeing on zeros alone would show little.
  expect tolled >= 40
}
