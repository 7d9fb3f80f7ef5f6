import random

test "every run has the total and the best of just its own candidates" {
  var rng = random.new(each(0..4)), order = List.filled_by(70, number => number)
  rng.shuffle(edit order)
  scores = List.filled_by(70, _ => F64(rng.below(20)))
  lineup = Lineup.new(order, scores)
  for to in 1..=70 {
    for from in 0..to {
      total = order[from..to].sum(number => scores[number])
      best = order[from..to].min_by(number => (-scores[number], number)) else panic("it's empty")
      expect lineup.weigh(from, to) == Run { from, to, total, best }
    }
  }
}

test "a huge score doesn't swallow the small ones beside it" {
  scores = [1e300, 1.0, 2.0, 4.0, 8.0, 16.0, 1e300]
  expect Lineup.new([0, 1, 2, 3, 4, 5, 6], scores).weigh(1, 6).total == 31.0
}
