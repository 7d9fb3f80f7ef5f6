// The rules about a whole search, which are proved of a function that makes the real calls.
//
// A generic function is proved just for the types that the package gives it. So this file also
// gives every call and law one type of each kind.
import ./tails { Candidate, Child, Tails, Weighing }

pub type Cutback = prune(F64?) | decide(Weighing, Size?)

pub data Generation<T: Owned> { children: List<Child<T>>, scores: List<F64>, cutback: Cutback }

// `settled` has each item that a call returned as released.
type Search<T: Owned> { population: Tails<T>, settled: List<T> }

// Prunes or decides after each step, in any mix, and with any floor or lag.
fn search<T: Owned>(take generations: List<Generation<T>>, limit: Size) -> Search<T> {
  spec given = old generations

  claim if succeeds { identical(result.settled, result.population.released()) }
  claim if succeeds { result.population.slot_count() <= limit + widest(given) + 1 }

  var population = Tails<T>.new(), settled = List<T>()
  for generation in take generations {
    invariant population.stored_count() <= limit

    settled.append(population.advance(take generation.children))
    pruned = match generation.cutback {
      :prune(floor) => population.prune(limit, generation.scores, floor)
      :decide(weighing, lag) => population.decide(generation.scores, weighing, lag, limit)
    }

    settled.append(take pruned.released)
  }

  Search { population, settled }
}

// The number of children in the largest generation.
spec fn widest<T: Owned>(generations: [Generation<T>]) -> Int {
  generations.map(generation => generation.children.size).max() else 0
}

// A weight can be NaN, so a claim that compared items with `==` would be false for these.
pub data Reading { label: Text, weight: F64, samples: List<Int> }

pub unique type Ticket { holder: Text }

pub fn use_ints(take generations: List<Generation<Int>>, limit: Size) -> List<Int> {
  use_every_call(generations, limit).tail(0)
}

pub fn use_texts(take generations: List<Generation<Text>>, limit: Size) -> List<Text> {
  use_every_call(generations, limit).tail(0)
}

pub fn use_records(take generations: List<Generation<Reading>>, limit: Size) -> List<Reading> {
  use_every_call(generations, limit).tail(0)
}

// An item that's none mustn't be taken for a vacant slot.
pub fn use_optionals(take generations: List<Generation<Text?>>, limit: Size) -> List<Text?> {
  use_every_call(generations, limit).tail(0)
}

// An item that can't be copied has no `tail`.
pub fn use_tickets(take generations: List<Generation<Ticket>>, limit: Size) -> Tails<Ticket> {
  use_every_call(generations, limit)
}

fn use_every_call<T: Owned>(take generations: List<Generation<T>>, limit: Size) -> Tails<T> {
  Search { population, .. } = search(generations, limit)
  survivor = population.survivors()[0]
  _ = population.get(survivor, population.parting(survivor, 0))
  _ = population.branches(0)

  // No claim here needs this step. It's what has the laws proved for each type.
  proof use_every_law(population, survivor)
  population
}

// Cites each law, so add any new one here, with a comment that keeps `--prune` from deleting it.
proof fn use_every_law<T: Owned>(population: Tails<T>, survivor: Candidate) {
  require population.is_survivor(survivor)
  claim population.history(survivor).size == population.length

  // This law holds for any survivor.
  tails.only_settled_items_are_released(population, survivor, survivor)

  // These need it to have a tail.
  if population.released().size < population.length {
    tails.no_settled_item_is_held_back(population, survivor)
    tails.unreleased_ancestors_are_stored(population, survivor, population.length - 1)
    tails.nothing_else_is_stored(population, population.ancestor(survivor, population.length - 1))
  }
}
