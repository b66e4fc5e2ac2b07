// The terms in which the claims about quorums are written, and what follows from those claims.

part of quorums

// Whatever the settings, a prepare quorum and an accept quorum have an acceptor in common.
internal proof fn quorums_overlap(quorums: Quorums, promised: [Bool], accepted: [Bool]) {
  require promised.size == quorums.acceptor_count, accepted.size == quorums.acceptor_count
  require quorums.is_prepare_quorum(promised), quorums.is_accept_quorum(accepted)
  claim any id in 0..quorums.acceptor_count { promised[id] and accepted[id] }

  // Groups were compared when the settings were made. For sizes, it follows by counting.
  counts_overlap(range_list(0, promised.size), id => promised[id], id => accepted[id])
}

proof fn overlap_is_kept(prepare: [Group], accept: [Group], to_prepare: Rule, to_accept: Rule) {
  require groups_overlap(prepare, accept)
  require to_prepare is :one_of(kept) and are_among(kept, prepare)
  require to_accept is :one_of(kept) and are_among(kept, accept)
  claim every count: Int { rules_overlap(count, to_prepare, to_accept) }
}

spec fn rules_overlap(acceptor_count: Int, prepare: Rule, accept: Rule) -> Bool {
  match (prepare, accept) {
    (:at_least(first), :at_least(second)) => first + second > acceptor_count
    (:one_of(first), :one_of(second)) => groups_overlap(first, second)
    else => false
  }
}

spec fn groups_overlap(prepare: [Group], accept: [Group]) -> Bool {
  every first in prepare {
    every second in accept {
      any id in first { second.has(id) }
    }
  }
}

// Whether each of these groups has the same members as one of the others.
spec fn are_among(groups: [Group], others: [Group]) -> Bool {
  every group in groups {
    any other in others {
      (every id in group { other.has(id) }) and every id in other { group.has(id) }
    }
  }
}

spec fn has_whole_group(votes: [Bool], groups: [Group]) -> Bool {
  any group in groups {
    every id in group { votes.get(id) is some(true) }
  }
}

spec fn are_reachable(acceptor_count: Int, groups: [Group]) -> Bool {
  groups.size > 0 and every group in groups {
    every id in group { id < acceptor_count }
  }
}

spec fn can_finish(acceptor_count: Int, rule: Rule) -> Bool {
  match rule {
    :at_least(needed) => needed <= acceptor_count
    :one_of(groups) => are_reachable(acceptor_count, groups)
  }
}

// It's opaque because every message's settings meet it, which would swamp the cluster's proofs.
spec fn is_in_order(rule: Rule) -> Bool {
  opaque
  :one_of(groups) = rule else return true
  is_rising(groups) and every group in groups { is_rising(group) }
}
