// Says which sets of acceptors are enough to finish each round.

must only panic explicitly

import bytes { Bytes }
import json { Json }

// Acceptors are numbered from 0.
pub type AcceptorId = Size

// Some acceptors that make a quorum together.
pub type Group = List<AcceptorId>

// The quorums of one round are either any so many acceptors, or all of any one group.
pub type Rule = at_least(Size) | one_of(List<Group>)

// Settings that are safe to use. Every machine of a membership needs the same ones.
pub type Quorums { pub readonly acceptor_count: Size, prepare: Rule, accept: Rule }
  claim rules_overlap(@acceptor_count, @prepare, @accept)
  claim can_finish(@acceptor_count, @prepare) and can_finish(@acceptor_count, @accept)
  claim @prepare.is_sorted() and @accept.is_sorted()

pub Quorums is Equal

// Quorums that are read, alone or in a membership, are made by the same calls as any others.
pub Quorums is StandIn {
  is_lossless = true
  rejection = "must have quorums that overlap, can be reached, and only name acceptors that exist"

  fn stand_in(self) -> WrittenQuorums {
    WrittenQuorums { acceptor_count: @acceptor_count, prepare: @prepare, accept: @accept }
  }

  fn from_stand_in(take written: WrittenQuorums) -> Quorums? {
    written.make() catch _ { return none }
  }
}

// Quorums as they're written, before anything has been checked.
pub data WrittenQuorums is Bytes, Json { acceptor_count: Size, prepare: Rule, accept: Rule }

fn WrittenQuorums.make(self) -> Quorums fails QuorumError {
  match (@prepare, @accept) {
    (:at_least(prepare), :at_least(accept)) => Quorums.of_sizes(@acceptor_count, prepare, accept)
    (:one_of(prepare), :one_of(accept)) => Quorums.of_groups(@acceptor_count, prepare, accept)
    // No call mixes sizes with groups.
    else => fail :no_overlap
  }
}

// Quorums as plain data, for a message or a saved acceptor. They're only ever compared, so a reader
// needn't check that they overlap, but the same groups have to be in the same order.
pub data Settings { acceptor_count: Size, prepare: Rule, accept: Rule }
  where prepare.is_sorted() and accept.is_sorted()

pub type QuorumError =
  // A prepare quorum and an accept quorum could have no acceptor in common.
  | no_overlap
  // A round couldn't finish even if every acceptor answered.
  | unreachable
  // A group names an acceptor that doesn't exist.
  | unknown_acceptor(AcceptorId)

pub QuorumError is Shown {
  fn text(self) -> Text {
    match self {
      :no_overlap => "every prepare quorum has to overlap every accept quorum"
      :unreachable => "a round couldn't finish even if every acceptor answered"
      :unknown_acceptor(id) => "a group names acceptor {id}, which doesn't exist"
    }
  }
}

// Each round needs more than half of the acceptors.
pub fn Quorums.majority(acceptor_count: Size) -> Quorums fails QuorumError {
  claim succeeds == (acceptor_count > 0)
  claim if succeeds { result.acceptor_count == acceptor_count }
  claim if succeeds {
    every votes: List<Bool> {
      result.is_prepare_quorum(votes) == (2 * votes.count_of(true) > acceptor_count)
        and result.is_accept_quorum(votes) == (2 * votes.count_of(true) > acceptor_count)
    }
  }

  Quorums.of_sizes(acceptor_count, acceptor_count / 2 + 1, acceptor_count / 2 + 1)
}

// A prepare round needs any `prepare` acceptors, and an accept round any `accept` of them.
pub fn Quorums.of_sizes(acceptor_count: Size, prepare: Size, accept: Size) -> Quorums
    fails QuorumError {
  claim succeeds == (max(prepare, accept) <= acceptor_count < prepare + accept)
  claim if succeeds { result.acceptor_count == acceptor_count }
  claim if succeeds {
    every votes: List<Bool> {
      result.is_prepare_quorum(votes) == (votes.count_of(true) >= prepare)
        and result.is_accept_quorum(votes) == (votes.count_of(true) >= accept)
    }
  }

  if prepare > acceptor_count or accept > acceptor_count { fail :unreachable }
  if prepare + accept <= acceptor_count { fail :no_overlap }
  Quorums { acceptor_count, prepare: :at_least(prepare), accept: :at_least(accept) }
}

// A round needs every acceptor in one of its groups, such as a row of a grid to prepare and a
// column to accept.
pub fn Quorums.of_groups(acceptor_count: Size, prepare: [Group], accept: [Group]) -> Quorums
    fails QuorumError {
  claim succeeds
    == (are_reachable(acceptor_count, prepare)
      and are_reachable(acceptor_count, accept)
      and groups_overlap(prepare, accept))
  claim if succeeds { result.acceptor_count == acceptor_count }
  claim if succeeds {
    every votes: List<Bool> {
      result.is_prepare_quorum(votes) == has_whole_group(votes, prepare)
        and result.is_accept_quorum(votes) == has_whole_group(votes, accept)
    }
  }

  check_reachable(acceptor_count, prepare)
  check_reachable(acceptor_count, accept)
  if not prepare.all(first => accept.all(second => first.any(id => second.has(id)))) {
    fail :no_overlap
  }

  to_prepare = Rule.of_groups(prepare)
  to_accept = Rule.of_groups(accept)
  proof overlap_is_kept(prepare, accept, to_prepare, to_accept)
  Quorums { acceptor_count, prepare: to_prepare, accept: to_accept }
}

// Gives the same rule for the same groups, whatever their order, the order within them, or repeats.
fn Rule.of_groups(groups: [Group]) -> Rule {
  claim result is :one_of(kept) and are_among(groups, kept) and are_among(kept, groups)
  claim every votes: List<Bool> { result.is_met_by(votes) == has_whole_group(votes, groups) }
  claim result.is_sorted()
  claim if Rule.one_of(groups).is_sorted() { identical(result, Rule.one_of(groups)) }

  given = Rule.one_of(groups)
  if given.is_sorted() { return given }
  :one_of(sorted_once(groups.map(group => sorted_once(group))))
}

// The same, of a rule that has been read. An earlier build may have written it in any order.
internal fn Rule.sorted(take self) -> Rule {
  claim result.is_sorted()
  claim if (old self).is_sorted() { identical(result, old self) }

  if not @is_sorted() and self is :one_of(groups) { Rule.of_groups(groups) } else { self }
}

// Whether its groups, and the acceptors in each, are in rising order with no repeats.
fn Rule.is_sorted(self) -> Bool {
  claim result == is_in_order(self)

  :one_of(groups) = self else return true
  for group in groups {
    if not is_rising(group) { return false }
  }

  is_rising(groups)
}

fn is_rising<T: Owned + Equal + Ordered>(items: [T]) -> Bool {
  claim result == (items.is_sorted() and every at in 1..items.size { items[at - 1] != items[at] })

  for at in 1..items.size {
    if items[at - 1] == items[at] { return false }
  }

  items.is_sorted()
}

fn sorted_once<T: Owned + Copy + Equal + Ordered>(items: [T]) -> List<T> {
  claim every item in items { result.has(item) }
  claim every item in result { items.has(item) }
  claim is_rising(result)

  var sorted = items.sorted()
  prove sorted.is_sorted()
  sorted.dedup()
  sorted
}

fn check_reachable(acceptor_count: Size, groups: [Group]) fails QuorumError {
  claim succeeds == are_reachable(acceptor_count, groups)

  if groups.is_empty() { fail :unreachable }
  for group in groups {
    if group.first_where(id => id >= acceptor_count) is some(id) { fail :unknown_acceptor(id) }
  }
}

internal fn Quorums.settings(self) -> Settings {
  // allow(slow-guard): copying the groups takes as long.
  Settings { acceptor_count: @acceptor_count, prepare: @prepare, accept: @accept }
}

// In these two, `votes` says of each acceptor whether it agreed.
internal fn Quorums.is_prepare_quorum(self, votes: [Bool]) -> Bool { @prepare.is_met_by(votes) }
internal fn Quorums.is_accept_quorum(self, votes: [Bool]) -> Bool { @accept.is_met_by(votes) }

fn Rule.is_met_by(self, votes: [Bool]) -> Bool {
  match self {
    :at_least(needed) => votes.count(vote => vote) >= needed
    :one_of(groups) => groups.any(group => group.all(id => id < votes.size and votes[id]))
  }
}

// Whatever the settings, a prepare quorum and an accept quorum have an acceptor in common.
internal proof fn quorums_overlap(quorums: Quorums, promised: [Bool], accepted: [Bool]) {
  require promised.size == quorums.acceptor_count, accepted.size == quorums.acceptor_count
  require quorums.is_prepare_quorum(promised), quorums.is_accept_quorum(accepted)
  claim any id in 0..quorums.acceptor_count { promised[id] and accepted[id] }

  // Groups were compared when the settings were made. For sizes, it follows by counting.
  counts_overlap(range_list(0, promised.size), id => promised[id], id => accepted[id])
}

proof fn overlap_is_kept(prepare: [Group], accept: [Group], to_prepare: Rule, to_accept: Rule) {
  require groups_overlap(prepare, accept)
  require to_prepare is :one_of(kept) and are_among(kept, prepare)
  require to_accept is :one_of(kept) and are_among(kept, accept)
  claim every count: Int { rules_overlap(count, to_prepare, to_accept) }
}

spec fn rules_overlap(acceptor_count: Int, prepare: Rule, accept: Rule) -> Bool {
  match (prepare, accept) {
    (:at_least(first), :at_least(second)) => first + second > acceptor_count
    (:one_of(first), :one_of(second)) => groups_overlap(first, second)
    else => false
  }
}

spec fn groups_overlap(prepare: [Group], accept: [Group]) -> Bool {
  every first in prepare {
    every second in accept {
      any id in first { second.has(id) }
    }
  }
}

// Whether each of these groups has the same members as one of the others.
spec fn are_among(groups: [Group], others: [Group]) -> Bool {
  every group in groups {
    any other in others {
      (every id in group { other.has(id) }) and every id in other { group.has(id) }
    }
  }
}

spec fn has_whole_group(votes: [Bool], groups: [Group]) -> Bool {
  any group in groups {
    every id in group { votes.get(id) is some(true) }
  }
}

spec fn are_reachable(acceptor_count: Int, groups: [Group]) -> Bool {
  groups.size > 0 and every group in groups {
    every id in group { id < acceptor_count }
  }
}

spec fn can_finish(acceptor_count: Int, rule: Rule) -> Bool {
  match rule {
    :at_least(needed) => needed <= acceptor_count
    :one_of(groups) => are_reachable(acceptor_count, groups)
  }
}

// It's opaque because every message's settings meet it, which would swamp the cluster's proofs.
spec fn is_in_order(rule: Rule) -> Bool {
  opaque
  :one_of(groups) = rule else return true
  is_rising(groups) and every group in groups { is_rising(group) }
}
