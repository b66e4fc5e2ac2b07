// Keeps groups in one order, so that the same settings are equal however they were spelled.
//
// Saved quorums are read through `Rule.of_groups`, so saved/ has a copy of it. If it's edited,
// `stet check` stops until someone vouches for the old data, here and in each program that saves
// any.

part of quorums

// Gives the same rule for the same groups, whatever their order, the order within them, or repeats.
fn Rule.of_groups(groups: [Group]) -> Rule {
  claim result is :one_of(kept) and are_among(groups, kept) and are_among(kept, groups)
  claim every votes: List<Bool> { result.is_met_by(votes) == has_whole_group(votes, groups) }
  claim result.is_sorted()
  claim if Rule.one_of(groups).is_sorted() { identical(result, Rule.one_of(groups)) }

  given = Rule.one_of(groups)
  if given.is_sorted() { return given }
  :one_of(sorted_once(groups.map(group => sorted_once(group))))
}

// The same, of a message's or a saved acceptor's rule, which an earlier build may have written in
// any order. Nearly all are in order, and testing that first keeps `of_groups` from copying those.
internal fn Rule.sorted(take self) -> Rule {
  claim result.is_sorted()
  claim if (old self).is_sorted() { identical(result, old self) }

  if not @is_sorted() and self is :one_of(groups) { Rule.of_groups(groups) } else { self }
}

// Whether its groups, and the acceptors in each, are in rising order with no repeats.
fn Rule.is_sorted(self) -> Bool {
  claim result == is_in_order(self)

  :one_of(groups) = self else return true
  for group in groups {
    if not is_rising(group) { return false }
  }

  is_rising(groups)
}

fn is_rising<T: Owned + Equal + Ordered>(items: [T]) -> Bool {
  claim result == (items.is_sorted() and every at in 1..items.size { items[at - 1] != items[at] })

  for at in 1..items.size {
    if items[at - 1] == items[at] { return false }
  }

  items.is_sorted()
}

fn sorted_once<T: Owned + Copy + Equal + Ordered>(items: [T]) -> List<T> {
  claim every item in items { result.has(item) }
  claim every item in result { items.has(item) }
  claim is_rising(result)

  var sorted = items.sorted()
  prove sorted.is_sorted()
  sorted.dedup()
  sorted
}
