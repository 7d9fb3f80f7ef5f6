// Compares the package with a model in which each survivor keeps a whole copy of its history.
import random
import tails { Child, Tails, Weighing }

// Only two items are used, so that different ancestors often add equal ones.
type Item = heads | tails

// An ancestor's id is never used again.
data Ancestor { id: Int, item: Item }

type Model { survivors: Map<Int, List<Ancestor>> = Map.of_pairs([(0, [])]), next_id: Int = 0 }

fn Model.advance(edit self, children: [Child<Item>]) {
  var next = Map<Int, List<Ancestor>>()
  for number, child in children {
    next[number] = @survivors[child.parent] + [Ancestor { id: @next_id, item: child.item }]
    @next_id += 1
  }

  @survivors = next
}

// The ancestors that all the survivors have.
fn Model.settled(self) -> List<Ancestor> {
  all = @survivors.values()
  all[0].filter(ancestor => all.all(ancestors => ancestors.has(ancestor)))
}

fn Model.stored_count(self) -> Int {
  ids = Set.of(@survivors.values().flat_map(ancestors => ancestors.map(ancestor => ancestor.id)))
  ids.size - @settled().size
}

fn Model.branches(self, position: Int) -> List<List<Int>> {
  var branches = List<List<Int>>()
  for _, ancestors in @survivors {
    ancestor = ancestors.get(position) else return []
    branches.push_unique(@survivors.keys().filter(other => @survivors[other].has(ancestor)))
  }

  branches
}

// Returns the candidates that it dropped. It cuts at the floor first, sparing the strongest.
fn Model.prune(edit self, limit: Int, scores: [F64], floor: F64?) -> List<Int> {
  var dropped = List<Int>()
  if floor is some(least) {
    weakest_first = @survivors.keys().sorted_by(number => (scores[number], -number))
    dropped = weakest_first[..weakest_first.size - 1].filter(number => scores[number] < least)
    @survivors.retain((number, _) => not dropped.has(number))
  }

  while @stored_count() > limit {
    weakest = @survivors.keys().min_by(number => (scores[number], -number)) else panic("none left")
    @survivors.retain((number, _) => number != weakest)
    dropped.push(weakest)
  }

  dropped
}

fn Model.lag(self) -> Int { @survivors.values()[0].size - @settled().size }

fn Model.is_too_large(self, scores: [F64], weighing: Weighing) -> Bool {
  weighing is :by_total and @survivors.keys().sum(number => scores[number]) == F64.infinity()
}

// Returns the candidates that it dropped.
fn Model.decide(edit self, scores: [F64], weighing: Weighing, lag: Int?, limit: Int?) -> List<Int> {
  var dropped = List<Int>()
  while (lag is some(most) and @lag() > most) or (limit is some(most) and @stored_count() > most) {
    branches = @branches(@settled().size)
    weakest = branches.min_by(branch => strength(branch, scores, weighing)) else panic("none left")
    @survivors.retain((number, _) => not weakest.has(number))
    dropped.extend(weakest)
  }

  dropped
}

fn strength(branch: [Int], scores: [F64], weighing: Weighing) -> (F64, (F64, Int)) {
  best = branch.map(number => (scores[number], -number)).max() else panic("a branch has a member")
  match weighing {
    :by_best => (0.0, best)
    :by_total => (branch.sum(number => scores[number]), best)
  }
}

// The package and the model, which are given the same calls.
type Pair {
  real: Tails<Item> = Tails.new(),
  model: Model = Model {},
  released: List<Item> = [],
  generation_size: Int = 1,
  refusals: Int = 0,
}

// Each pick's number chooses one of the survivors as a parent.
fn Pair.advance(edit self, picks: [(u8, Item)]) {
  if picks.is_empty() {
    expect @real.advance([]) fails :no_children
    return
  }

  parents = @model.survivors.keys()
  children = picks.map(((pick, item)) => Child { parent: parents[Int(pick) % parents.size], item })
  @released.append(@real.advance(children))
  @model.advance(children)
  @generation_size = children.size
}

// The picks for a step with random items. The children take the survivors in turn as their parents,
// except that each has `fork_chance` of taking one at random.
fn drawn_step(edit rng: random.Rng, width: Size, fork_chance: F64? = none) -> List<(u8, Item)> {
  List.filled_by(width, number => {
    forks = fork_chance is some(chance) and rng.chance(chance)
    (u8(if forks { rng.below(width) } else { number }), Item.all[rng.below(2)])
  })
}

// Two bits of `seed` make each score, so that many tie, and a sum is the same in any order.
fn Pair.scores(self, seed: u32) -> List<F64> {
  List.filled_by(@generation_size, number => F64((seed >> (number % 16 * 2)) & 3))
}

// These fall below, on, between and above the scores.
const floors = [-F64.infinity(), -0.0, 0.5, 1.0, 2.0, 3.0, 3.5, F64.infinity()]

fn Pair.prune(edit self, limit: Size, seed: u32, floor: F64? = none) {
  scores = @scores(seed)
  pruned = @real.prune(limit, scores, floor)
  expect pruned.dropped == @model.prune(limit, scores, floor)
  @released.extend(pruned.released)
}

// The scores are multiplied by 2^`scale`, which keeps their sums exact until they overflow.
fn Pair.decide(edit self, seed: u32, weighing: Weighing, lag: Size?, limit: Size?, scale: Int = 0) {
  scores = @scores(seed).map(score => score.ldexp(scale))
  if @model.is_too_large(scores, weighing) {
    expect @real.decide(scores, weighing, lag, limit) fails :scores_too_large
    @refusals += 1
    return
  }

  pruned = @real.decide(scores, weighing, lag, limit)
  expect pruned.dropped == @model.decide(scores, weighing, lag, limit)
  @released.extend(pruned.released)
}

fn Pair.expect_agreement(self) {
  expect @real.survivors() == @model.survivors.keys()
  expect @released == @model.settled().map(ancestor => ancestor.item)
  expect @real.released_count() == @released.size
  expect @real.stored_count() == @model.stored_count()
  for position in -1..=@real.length { expect @real.branches(position) == @model.branches(position) }
  for candidate, ancestors in @model.survivors {
    expect @real.length == ancestors.size
    expect @released + @real.tail(candidate) == ancestors.map(ancestor => ancestor.item)
    for position in -1..=ancestors.size {
      expected = if position < @released.size { none } else { ancestors.get(position)?.item }
      expect @real.get(candidate, position) == expected
    }

    for other, others in @model.survivors {
      expect @real.parting(candidate, other) == ancestors.count(ancestor => others.has(ancestor))
    }
  }
}

type Step = advance(List<(u8, Item)>) | prune(u8, u32, u8?) | decide(u32, Weighing, u8?, u8?)

test "it agrees with the model after each step" (steps: List<Step>) {
  var pair = Pair {}
  for step in steps {
    match step {
      :advance(picks) => pair.advance(picks)
      :prune(limit, seed, pick) => pair.prune(limit, seed, pick.map(i => floors[i % floors.size]))
      :decide(seed, weighing, lag, limit) => pair.decide(seed, weighing, lag, limit)
    }

    pair.expect_agreement()
  }
}

// Generated steps soon settle. Here most candidates just continue, so tails grow long enough for
// long jumps, and are released from under them.
test "it agrees with the model when tails are long" {
  var pair = Pair {}, rng = random.new(each(0..8)), longest_tail = 0
  for _ in 0..250 {
    pair.advance(drawn_step(edit rng, width: 4, fork_chance: 0.05))
    pair.expect_agreement()
    longest_tail = max(longest_tail, pair.real.tail(0).size)
  }

  expect longest_tail > 31 and not pair.released.is_empty()
}

test "it agrees with the model under a limit that it keeps reaching" {
  var pair = Pair {}, rng = random.new(each(0..4)), prunings = 0
  limit = each(0, 5, 20, 40)
  for _ in 0..100 {
    pair.advance(drawn_step(edit rng, width: 8))
    if pair.real.stored_count() > limit { prunings += 1 }
    pair.prune(limit, u32.wrap(rng.next()))
    pair.expect_agreement()
  }

  expect prunings > 10
}

test "it agrees with the model when a floor and a limit take turns to cut deeper" {
  var pair = Pair {}, rng = random.new(each(0..4)), by_floor = 0, by_limit = 0
  for _ in 0..100 {
    pair.advance(drawn_step(edit rng, width: 12))
    (limit, seed, floor) = (rng.below(40), u32.wrap(rng.next()), floors[rng.below(floors.size)])
    was_met = pair.real.stored_count() <= limit
    pair.prune(limit, seed, floor)
    pair.expect_agreement()

    kept = pair.real.survivors().size
    if was_met and kept < 12 { by_floor += 1 }
    if kept < pair.scores(seed).count(score => score >= floor) { by_limit += 1 }
  }

  expect by_floor > 10 and by_limit > 10
}

// Most candidates just continue, so branches fork within branches. A step is now and then followed
// by a pruning, and by a decision that may have to go through several forks.
test "it agrees with the model when steps, prunings and decisions are mixed" {
  var pair = Pair {}, rng = random.new(each(0..6)), forced_releases = 0
  weighing = each(Weighing.all)
  for _ in 0..80 {
    pair.advance(drawn_step(edit rng, width: 12, fork_chance: 0.3))
    if rng.chance(0.2) { pair.prune(rng.below(60), u32.wrap(rng.next())) }
    if rng.chance(0.3) {
      lag: Size? = if rng.chance(0.6) { rng.below(8) } else { none }
      limit: Size? = if rng.chance(0.6) { rng.below(50) } else { none }
      before = pair.released.size
      pair.decide(u32.wrap(rng.next()), weighing, lag, limit)
      if pair.released.size > before { forced_releases += 1 }
    }

    pair.expect_agreement()
  }

  expect forced_releases > 3
}

// At this scale, a total of 16 overflows, and twelve scores come to about that.
test "it agrees with the model when the scores are on the edge of being too large" {
  var pair = Pair {}, rng = random.new(each(0..4))
  for _ in 0..100 {
    pair.advance(drawn_step(edit rng, width: 12))
    if rng.chance(0.3) { pair.prune(rng.below(60), u32.wrap(rng.next())) }
    weighing = if rng.chance(0.8) { Weighing.by_total } else { Weighing.by_best }
    pair.decide(u32.wrap(rng.next()), weighing, lag: rng.below(8), limit: none, scale: 1020)
    pair.expect_agreement()
  }

  expect 20 < pair.refusals < 70
}
