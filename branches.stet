// Branches, which are the groups of survivors that have the same ancestor at some position.
part of tails

// Groups the survivors by their ancestor at `position`. Each branch is in rising order, and they
// come in order of their lowest members. A position outside the history has no branches.
pub fn Tails.branches(self, position: Int) -> List<List<Candidate>> {
  claim never panics
  claim terminates
  claim result.is_empty() == not (0 <= position < @length)
  claim every branch in result {
    branch.size > 0 and is_rising(branch) and @is_branch_of(branch[0], position, branch)
  }

  claim every j in 0..result.size {
    every i in 0..j {
      result[i].size > 0 and result[j].size > 0 and result[i][0] < result[j][0]
    }
  }

  claim if 0 <= position < @length {
    every candidate: Candidate {
      if @is_survivor(candidate) {
        any branch in result { branch.has(candidate) }
      }
    }
  }

  if not 0 <= position < @length { return [] }
  survivors = @survivors()
  if position < @released_count() {
    proof all_share_released_ancestors(self, survivors[0])
    return [survivors]
  }

  var ancestors = List<Slot?>()
  for candidate in 0..@tips.size {
    invariant ancestors.size == candidate
    invariant every other, ancestor in ancestors {
      (ancestor is not none) == @is_survivor(other)
        and if ancestor is some(slot) { slot == @ancestor(other, position) }
    }

    ancestors.push(if @is_survivor(candidate) { @ancestor_slot(candidate, position) } else { none })
  }

  group_by_slot(ancestors)
}

// Groups the candidates that have the same slot, and leaves out those that have none.
fn group_by_slot(slots: [Slot?]) -> List<List<Candidate>> {
  claim are_groups(result, slots, slots.size)

  var groups = List<List<Candidate>>(), places = Map<Slot, Size>()
  for candidate, found in slots {
    invariant are_groups(groups, slots, candidate)
    invariant every slot, place in places {
      place < groups.size and slots[groups[place][0]] == slot
    }

    invariant every place, group in groups {
      slots[group[0]] is some(slot) and places.get(slot) == place
    }

    slot = found else continue
    if places.get(slot) is some(place) {
      groups[place].push(candidate)
    } else {
      places[slot] = groups.size
      groups.push([candidate])
    }
  }

  groups
}

// The claims are written in terms of these definitions, which are never compiled.

// Whether `members` has just the survivors that share this one's ancestor at `position`, each once.
pub spec fn Tails.is_branch_of(self, survivor: Int, position: Int, members: [Candidate]) -> Bool {
  has_no_repeats(members) and every other: Candidate {
    members.has(other)
      == (@is_survivor(other) and @ancestor(other, position) == @ancestor(survivor, position))
  }
}

// Whether these are the groups, by slot, of the first `count` candidates.
spec fn are_groups(groups: [List<Candidate>], slots: [Slot?], count: Int) -> Bool {
  count <= slots.size
    and (every group in groups {
      group.size > 0 and 0 <= group[0] < count and slots[group[0]] is not none and is_rising(group)
    })
    and (every group in groups {
      every other: Candidate {
        group.has(other) == (0 <= other < count and slots[other] == slots[group[0]])
      }
    })
    and (every j in 0..groups.size {
      every i in 0..j { groups[i][0] < groups[j][0] }
    })
    and every candidate in 0..count {
      slots[candidate] is none or any group in groups { slots[group[0]] == slots[candidate] }
    }
}
