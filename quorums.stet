// Says which sets of acceptors are enough to finish each round.
//
// Three types here have the same three fields, and differ in what's known of them.
// - `Quorums` have been checked, so they're the only ones that count votes. Their fields are
//   private, so that nobody can skip the check.
// - `WrittenQuorums` may hold anything. Quorums are read as these, and then checked and put in
//   order, since a settings file or an earlier build may have the groups in any order.
// - `Settings` are in order, but haven't been checked. Every message has some, and they're only
//   ever compared, so its reader is spared testing each pair of groups for overlap.
//
// wire.stet has a fourth, which lets an earlier build refuse a later membership's messages.

part quorums_order, quorums_rules

must only panic explicitly

import bytes { Bytes }
import json { Json }

// Acceptors are numbered from 0.
pub type AcceptorId = Size

// Some acceptors that make a quorum together.
pub type Group = List<AcceptorId>

// The quorums of one round are either any so many acceptors, or all of any one group.
pub type Rule = at_least(Size) | one_of(List<Group>)

// Settings that are safe to use. Every machine of a membership needs the same ones.
pub type Quorums { pub readonly acceptor_count: Size, prepare: Rule, accept: Rule }
  claim rules_overlap(@acceptor_count, @prepare, @accept)
  claim can_finish(@acceptor_count, @prepare) and can_finish(@acceptor_count, @accept)
  claim @prepare.is_sorted() and @accept.is_sorted()

pub Quorums is Equal

// Quorums as they're written, before anything has been checked.
pub data WrittenQuorums is Bytes, Json { acceptor_count: Size, prepare: Rule, accept: Rule }

// Quorums as plain data, for a message or a saved acceptor.
pub data Settings { acceptor_count: Size, prepare: Rule, accept: Rule }
  where prepare.is_sorted() and accept.is_sorted()

pub type QuorumError =
  // A prepare quorum and an accept quorum could have no acceptor in common.
  | no_overlap
  // A round couldn't finish even if every acceptor answered.
  | unreachable
  // A group names an acceptor that doesn't exist.
  | unknown_acceptor(AcceptorId)

pub QuorumError is Shown {
  fn text(self) -> Text {
    match self {
      :no_overlap => "every prepare quorum has to overlap every accept quorum"
      :unreachable => "a round couldn't finish even if every acceptor answered"
      :unknown_acceptor(id) => "a group names acceptor {id}, which doesn't exist"
    }
  }
}

// Each round needs more than half of the acceptors.
pub fn Quorums.majority(acceptor_count: Size) -> Quorums fails QuorumError {
  claim succeeds == (acceptor_count > 0)
  claim if succeeds { result.acceptor_count == acceptor_count }
  claim if succeeds {
    every votes: List<Bool> {
      result.is_prepare_quorum(votes) == (2 * votes.count_of(true) > acceptor_count)
        and result.is_accept_quorum(votes) == (2 * votes.count_of(true) > acceptor_count)
    }
  }

  Quorums.of_sizes(acceptor_count, acceptor_count / 2 + 1, acceptor_count / 2 + 1)
}

// A prepare round needs any `prepare` acceptors, and an accept round any `accept` of them.
pub fn Quorums.of_sizes(acceptor_count: Size, prepare: Size, accept: Size) -> Quorums
    fails QuorumError {
  claim succeeds == (max(prepare, accept) <= acceptor_count < prepare + accept)
  claim if succeeds { result.acceptor_count == acceptor_count }
  claim if succeeds {
    every votes: List<Bool> {
      result.is_prepare_quorum(votes) == (votes.count_of(true) >= prepare)
        and result.is_accept_quorum(votes) == (votes.count_of(true) >= accept)
    }
  }

  if prepare > acceptor_count or accept > acceptor_count { fail :unreachable }
  if prepare + accept <= acceptor_count { fail :no_overlap }
  Quorums { acceptor_count, prepare: :at_least(prepare), accept: :at_least(accept) }
}

// A round needs every acceptor in one of its groups, such as a row of a grid to prepare and a
// column to accept.
pub fn Quorums.of_groups(acceptor_count: Size, prepare: [Group], accept: [Group]) -> Quorums
    fails QuorumError {
  claim succeeds
    == (are_reachable(acceptor_count, prepare)
      and are_reachable(acceptor_count, accept)
      and groups_overlap(prepare, accept))
  claim if succeeds { result.acceptor_count == acceptor_count }
  claim if succeeds {
    every votes: List<Bool> {
      result.is_prepare_quorum(votes) == has_whole_group(votes, prepare)
        and result.is_accept_quorum(votes) == has_whole_group(votes, accept)
    }
  }

  check_reachable(acceptor_count, prepare)
  check_reachable(acceptor_count, accept)
  if not prepare.all(first => accept.all(second => first.any(id => second.has(id)))) {
    fail :no_overlap
  }

  to_prepare = Rule.of_groups(prepare)
  to_accept = Rule.of_groups(accept)
  proof overlap_is_kept(prepare, accept, to_prepare, to_accept)
  Quorums { acceptor_count, prepare: to_prepare, accept: to_accept }
}

fn check_reachable(acceptor_count: Size, groups: [Group]) fails QuorumError {
  claim succeeds == are_reachable(acceptor_count, groups)

  if groups.is_empty() { fail :unreachable }
  for group in groups {
    if group.first_where(id => id >= acceptor_count) is some(id) { fail :unknown_acceptor(id) }
  }
}

// In these two, `votes` says of each acceptor whether it agreed.
internal fn Quorums.is_prepare_quorum(self, votes: [Bool]) -> Bool { @prepare.is_met_by(votes) }
internal fn Quorums.is_accept_quorum(self, votes: [Bool]) -> Bool { @accept.is_met_by(votes) }

fn Rule.is_met_by(self, votes: [Bool]) -> Bool {
  match self {
    :at_least(needed) => votes.count(vote => vote) >= needed
    :one_of(groups) => groups.any(group => group.all(id => id < votes.size and votes[id]))
  }
}

internal fn Quorums.settings(self) -> Settings {
  // allow(slow-guard): copying the groups takes as long.
  Settings { acceptor_count: @acceptor_count, prepare: @prepare, accept: @accept }
}

// Quorums that are read, alone or in a membership, are made by the same calls as any others.
pub Quorums is StandIn {
  is_lossless = true
  rejection = "must have quorums that overlap, can be reached, and only name acceptors that exist"

  fn stand_in(self) -> WrittenQuorums {
    WrittenQuorums { acceptor_count: @acceptor_count, prepare: @prepare, accept: @accept }
  }

  fn from_stand_in(take written: WrittenQuorums) -> Quorums? {
    written.make() catch _ { return none }
  }
}

fn WrittenQuorums.make(self) -> Quorums fails QuorumError {
  match (@prepare, @accept) {
    (:at_least(prepare), :at_least(accept)) => Quorums.of_sizes(@acceptor_count, prepare, accept)
    (:one_of(prepare), :one_of(accept)) => Quorums.of_groups(@acceptor_count, prepare, accept)
    // No call mixes sizes with groups.
    else => fail :no_overlap
  }
}
