// A beam search that uses the package. A boat moves at most one lane at a time, and a noisy sensor
// reports its lane. The program prints the boat's likeliest course as each part becomes settled.
import tails { Child, Tails }

const readings = [0, 1, 4, 2, 3, 3, 0, 4, 5, 5, 8, 6]
const beam_width = 4
const memory_limit = 7

// One way in which a survivor could go on.
data Guess { parent: Int, lane: Int, score: F64 }

// Each survivor's number is its position in `beam`, and the best guesses come first.
fn best_guesses(beam: [Guess], survivors: [Int], reading: Int) -> List<Guess> {
  var guesses = List<Guess>()
  for parent in survivors {
    for move in -1..=1 {
      lane = beam[parent].lane + move
      cost = (reading - lane).abs() + move.abs()
      guesses.push(Guess { parent, lane, score: beam[parent].score - F64(cost) })
    }
  }

  guesses.sort_by(guess => -guess.score)
  guesses.truncate(beam_width)
  guesses
}

fn main() {
  var courses = Tails<Int>.new()
  var beam: List<Guess> = [Guess { parent: 0, lane: 0, score: 0.0 }]
  for time, reading in readings {
    beam = best_guesses(beam, courses.survivors(), reading)
    settled = courses.advance(beam.map(guess => Child { parent: guess.parent, item: guess.lane }))
    if not settled.is_empty() { Console.print("{time}: all agree on {settled}") }

    pruned = courses.prune(memory_limit, beam.map(guess => guess.score))
    if not pruned.dropped.is_empty() { Console.print("{time}: dropped {pruned.dropped} for room") }
    if not pruned.released.is_empty() {
      Console.print("{time}: the rest agree on {pruned.released}")
    }
  }

  // A limit of 0 leaves only the strongest, which releases the rest of its course.
  last = courses.prune(0, beam.map(guess => guess.score))
  Console.print("the best course ends with {last.released}")
}
