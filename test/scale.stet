// Runs the package at sizes where a call that took linear time, or a recursive one, wouldn't
// finish.
import random
import tails { Child, Tails }

// Two survivors share 1,000 items and then stay apart. A third, weaker one forks off at each step.
fn deep(generations: Size) {
  var tails = Tails<Int>.new()
  for position in 0..1000 { _ = tails.advance([Child { parent: 0, item: position }]) }
  for position in 1000..generations {
    other = if position == 1000 { 0 } else { 1 }
    released = tails.advance([
      Child { parent: 0, item: position },
      Child { parent: other, item: -position },
      Child { parent: 0, item: 0 },
    ])

    verify(released.is_empty(), "nothing settles while two survivors stay apart")
  }

  for position in 1000..generations {
    verify(tails.get(1, position) == -position, "each position reads back")
    verify(tails.parting(0, 1) == 1000, "the survivors part where they forked")
  }

  verify(
    tails.tail(1) == List.filled_by(generations - 1000, i => -(1000 + i)),
    "the whole tail reads back",
  )

  pruned = tails.prune(0, [3.0, 2.0, 1.0])
  verify(pruned.dropped == [2, 1], "the weakest are dropped")
  verify(
    pruned.released == List.filled_by(generations - 1000, i => 1000 + i),
    "the rest is released",
  )
}

// Survivor 0 is the main line. Every `stride` steps, the oldest of its rivals dies and a new one
// forks off. So the tails stay about `rivals * stride` long, while the released prefix grows under
// them and the slots that their jumps point to are used again.
fn sliding(rivals: Size, stride: Size, generations: Size) {
  var tails = Tails<(Int, Int)>.new(), rng = random.new(1), released_count = 0
  var forked_at = List.filled(rivals + 1, 0)
  for position in 0..generations {
    if position % stride == 0 { forked_at[position / stride % rivals + 1] = position }
    children = List.filled_by(rivals + 1, number => {
      parent = if forked_at[number] == position { 0 } else { number }
      Child { parent, item: (number, position) }
    })

    for item in tails.advance(children) {
      verify(item == (0, released_count), "the main line is released in order")
      released_count += 1
    }

    verify(released_count == forked_at[1..].min(), "it's released as far as the oldest fork")
    verify(tails.get(0, released_count - 1) is none, "a released item can't be read")
    for rival in 1..=rivals {
      verify(tails.parting(0, rival) == forked_at[rival], "a rival parts where it forked")
      for at in [released_count, released_count + rng.below(tails.length - released_count)] {
        owner = if at < forked_at[rival] { 0 } else { rival }
        verify(tails.get(rival, at) == (owner, at), "each position reads back")
      }
    }
  }

  verify(released_count > generations / 2, "the released prefix kept growing")
}

type Cutback = prune_to_limit(Size) | decide_by_lag(Size)

// A particle filter that picks parents at random, and cuts back after each step.
fn wide(width: Size, generations: Size, cutback: Cutback) {
  var tails = Tails<Int>.new(), rng = random.new(1), released = List<Int>()
  for position in 0..generations {
    parents = tails.survivors()
    children = List.filled_by(width, _ => {
      Child { parent: parents[rng.below(parents.size)], item: position }
    })

    released.append(tails.advance(children))
    scores = List.filled_by(width, _ => rng.float())
    match cutback {
      :prune_to_limit(limit) => {
        released.extend(tails.prune(limit, scores).released)
        verify(tails.stored_count() <= limit, "the limit is met")
      }
      :decide_by_lag(lag) => {
        released.extend(tails.decide(scores, :by_total, lag).released)
        verify(tails.length - released.size <= lag, "the lag is met")
      }
    }
  }

  history = released + tails.tail(tails.survivors()[0])
  verify(history == List.filled_by(generations, position => position), "the history is whole")
}

// One step has a million children, and each one's item is its number.
fn million_children() -> Tails<Int> {
  var tails = Tails<Int>.new()
  _ = tails.advance(List.filled_by(1_000_000, item => Child { parent: 0, item }))
  tails
}

fn high_floor() {
  var tails = million_children()
  pruned = tails.prune(1_000_000, List.filled_by(1_000_000, i => F64(i)), floor: 999_990.0)
  verify(pruned.dropped == List.filled_by(999_990, i => i), "those below it go, weakest first")
  verify(pruned.released.is_empty() and tails.stored_count() == 10, "ten are left")
}

// After the first pruning, only candidates that it dropped are below the floor. The rest can't
// afford to sort the survivors.
fn idle_floor() {
  var tails = million_children(), rng = random.new(1)
  scores = List.filled_by(1_000_000, _ => rng.float())
  below = scores.count(score => score < 0.01)
  verify(tails.prune(1_000_000, scores, floor: 0.01).dropped.size == below, "those below it go")
  for _ in 0..200 {
    verify(tails.prune(1_000_000, scores, floor: 0.01).dropped.is_empty(), "no more go")
  }
}

// Each score is far below the largest float, but a million of them aren't.
fn heavy() {
  var tails = million_children(), is_refused = false
  _ = tails.decide(List.filled(1_000_000, 1.8e302), :by_total, lag: 0) catch :scores_too_large {
    is_refused = true
  }

  verify(is_refused and tails.stored_count() == 1_000_000, "it's refused, and nothing changes")
  scores = List.filled_by(1_000_000, i => if i == 7 { 1.8e302 } else { 1.79e302 })
  verify(tails.decide(scores, :by_total, lag: 0).released == [7], "just under, the heaviest wins")
}

// A million survivors hang below 1,000 forks, each of which has a lone rival. Weighing the million
// afresh at each fork would take too long.
fn comb() {
  var tails = Tails<Int>.new()
  for item in 0..1000 {
    _ = tails.advance((tails.survivors() + [0]).map(parent => Child { parent, item }))
  }

  parents = List.filled(1_000_000, 0) + tails.survivors()[1..]
  _ = tails.advance(parents.map(parent => Child { parent, item: 1000 }))
  verify(tails.branches(0).map(branch => branch.size) == [1_000_999, 1], "the first fork has two")
  verify(tails.branches(1000).size == 1_001_000, "at the last position, each is alone")

  // These can't afford to sort the survivors.
  scores = List.filled(parents.size, 1.0)
  for _ in 0..200 {
    verify(tails.decide(scores, :by_total, 1001).dropped.is_empty(), "it's in time")
  }

  decided = tails.decide(scores, :by_total, lag: 1)
  verify(decided.dropped == List.filled_by(1000, i => 1_000_000 + i), "the rivals go, oldest first")
  verify(decided.released == List.filled_by(1000, item => item), "the main line is released")
  verify(tails.stored_count() == 1_000_000, "the million are left")
}

// A rival forks from the main line every `stride` steps, and stays until the deadline. So hundreds
// of thousands of items are stored, which a decision at every step can't afford to walk.
fn deadline(lag: Size, stride: Size, generations: Size) {
  var tails = Tails<Int>.new(), released_count = 0
  for position in 0..generations {
    parents = tails.survivors() + if position % stride == 0 { [0] } else { [] }
    released_count += tails.advance(parents.map(parent => Child { parent, item: position })).size
    released_count += tails.decide(List.filled(parents.size, 1.0), :by_best, lag).released.size
    verify(tails.length - released_count <= lag, "the lag is met")
    verify(position < lag or tails.length - released_count > lag - stride, "no more is decided")
  }
}

fn verify(holds: Bool, rule: Str) {
  if not holds { panic("failed: {rule}") }
}

fn timed<E>(name: Str, run: fn() fails E) -> ignorable Duration fails E {
  start = Clock.monotonic()
  run()
  took = Clock.monotonic() - start
  Console.print("{name}: {took}")
  took
}

fn main() {
  timed("a million generations that don't settle", () => deep(1_000_000))
  timed("a tail of 200,000, released in pieces", () => sliding(4, 50_001, 500_000))
  timed("a tail of 500, released at every step", () => sliding(500, 1, 2000))
  timed("1,000 wide for 10,000 generations", () => wide(1000, 10_000, :prune_to_limit(1_000_000)))
  timed("the same, under a tight limit", () => wide(1000, 10_000, :prune_to_limit(5000)))
  timed("a million wide for 5 generations", () => wide(1_000_000, 5, :prune_to_limit(1_500_000)))
  verify(timed("a million cut to ten by a floor", () => high_floor()) < 10s, "it takes under 10 s")
  verify(timed("200 floors that drop nothing", () => idle_floor()) < 10s, "they don't sort")
  verify(timed("a million below 1,000 forks", () => comb()) < 10s, "it takes under ten seconds")
  timed("a million scores that only just add up", () => heavy())
  timed("a deadline of 200,000, checked at every step", () => deadline(200_000, 50_001, 500_000))
  timed("1,000 wide for 2,000 decisions", () => wide(1000, 2000, :decide_by_lag(30)))
  timed("a million wide for 3 decisions", () => wide(1_000_000, 3, :decide_by_lag(2)))
}
