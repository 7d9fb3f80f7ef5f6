// A generic function is proved just for the types that the package gives it. This file gives every
// call and law one type of each kind, so that their claims are proved for all of those.
import ./tails { Candidate, Child, Tails }

// A weight can be NaN, so a claim that compared items with `==` would be false for these.
pub data Reading { label: Text, weight: F64, samples: List<Int> }

pub unique type Ticket { holder: Text }

pub fn use_ints(take children: List<Child<Int>>, scores: [F64]) -> List<Int> {
  use_every_call(children, scores).tail(0)
}

pub fn use_texts(take children: List<Child<Text>>, scores: [F64]) -> List<Text> {
  use_every_call(children, scores).tail(0)
}

pub fn use_records(take children: List<Child<Reading>>, scores: [F64]) -> List<Reading> {
  use_every_call(children, scores).tail(0)
}

// An item that's none mustn't be taken for a vacant slot.
pub fn use_optionals(take children: List<Child<Text?>>, scores: [F64]) -> List<Text?> {
  use_every_call(children, scores).tail(0)
}

// An item that can't be copied has no `tail`.
pub fn use_tickets(take children: List<Child<Ticket>>, scores: [F64]) -> Tails<Ticket> {
  use_every_call(children, scores)
}

fn use_every_call<T: Owned>(take children: List<Child<T>>, scores: [F64]) -> Tails<T> {
  var population = Tails<T>.new()
  _ = population.advance(children)
  _ = population.prune(1, scores)
  survivor = population.survivors()[0]
  _ = population.get(survivor, population.parting(survivor, 0))
  proof use_every_law(population, survivor)
  population
}

proof fn use_every_law<T: Owned>(population: Tails<T>, survivor: Candidate) {
  require population.is_survivor(survivor)
  claim population.history(survivor).size == population.length

  tails.only_settled_items_are_released(population, survivor, survivor)
  if population.released().size < population.length {
    tails.no_settled_item_is_held_back(population, survivor)
    tails.unreleased_ancestors_are_stored(population, survivor, population.length - 1)
    tails.nothing_else_is_stored(population, population.ancestor(survivor, population.length - 1))
  }
}
