// The terms in which the claims about rounds are written, and what follows from those claims.

part of rounds

// Whether this proposal went out in this membership, with this `next`.
pub spec fn was_sent(
  setup: Setup,
  proposal: Proposal<History>,
  next: Membership?,
  sent: Map<Slot, Sent>,
) -> Bool {
  sent.get(Slot { setup, ballot: proposal.ballot }) is some(entry)
    and identical(entry.proposal, proposal)
    and entry.next == next
}

spec fn holds_sent(machine: AcceptorMachine, sent: Map<Slot, Sent>) -> Bool {
  machine.is_always(acceptor => {
    if acceptor.accepted is some(proposal) {
      was_sent(acceptor.setup, proposal, acceptor.next?.value, sent)
    } else {
      true
    }
  })
}

spec fn reports_sent(reply: Reply<History>, sent: Map<Slot, Sent>) -> Bool {
  match reply.answer {
    :promised(some(proposal)) | :holds(some(proposal)) =>
      was_sent(reply.setup, proposal, none, sent)
    :promised_move(proposal, next) | :holds_move(proposal, next) =>
      was_sent(reply.setup, proposal, next.value, sent)
    :promised(none) | :holds(none) | :accepted | :refused(_) => true
  }
}

// Whether this acceptor promised this slot, and reported nothing later than `base`.
spec fn has_promised(replies: [Reply<History>], id: Int, slot: Slot, base: Ballot?) -> Bool {
  any reply in replies {
    reply.setup == slot.setup
      and reply.acceptor == id
      and reply.ballot == slot.ballot
      and reply.answer.is_promise()
      and reaches(base, reported_ballot(reply))
  }
}

pub spec fn has_accepted(replies: [Reply<History>], id: Int, slot: Slot) -> Bool {
  any reply in replies {
    reply.setup == slot.setup and reply.acceptor == id and voted_ballot(reply) == slot.ballot
  }
}

pub spec fn all_promised(
  votes: [Bool],
  replies: [Reply<History>],
  slot: Slot,
  base: Ballot?,
) -> Bool {
  every id, vote in votes {
    if vote { has_promised(replies, id, slot, base) }
  }
}

// The same, of the answers to the query that had this slot's ballot.
pub spec fn all_answered(
  votes: [Bool],
  replies: [Reply<History>],
  slot: Slot,
  latest: Ballot?,
) -> Bool {
  every id, vote in votes {
    if vote {
      any reply in replies {
        reply.setup == slot.setup
          and reply.acceptor == id
          and reply.ballot == slot.ballot
          and reply.answer.is_holding()
          and reaches(latest, reported_ballot(reply))
      }
    }
  }
}

pub spec fn all_accepted(votes: [Bool], replies: [Reply<History>], slot: Slot) -> Bool {
  every id, vote in votes {
    if vote { has_accepted(replies, id, slot) }
  }
}

// Whether a value is made of changes that have begun, with none of them twice.
pub spec fn is_history(value: History, begun: Int) -> Bool {
  value.all_distinct(change => change) and every change in value { change < begun }
}

pub spec fn is_well_formed(slot: Slot, entry: Sent, first: Setup, begun: Int) -> Bool {
  slot.setup.name == first.name
    and slot.setup.settings == entry.quorums.settings()
    and slot.ballot == entry.proposal.ballot
    and slot.ballot.proposer >= 0
    and is_history(entry.proposal.value, begun)
    and (if entry.change is some(change) { change < begun and entry.next is none } else { true })
    and if entry.next is some(next) { next.number == slot.setup.number + 1 } else { true }
}

pub spec fn is_prepared(slot: Slot, entry: Sent, replies: [Reply<History>]) -> Bool {
  entry.promisers.size == entry.quorums.acceptor_count
    and entry.quorums.is_prepare_quorum(entry.promisers)
    and all_promised(entry.promisers, replies, slot, entry.base)
}

pub spec fn is_accepted(
  slot: Slot,
  voters: [Bool],
  quorums: Quorums,
  replies: [Reply<History>],
) -> Bool {
  voters.size == quorums.acceptor_count
    and quorums.is_accept_quorum(voters)
    and all_accepted(voters, replies, slot)
}

spec fn is_chosen(choice: Choice, sent: Map<Slot, Sent>, replies: [Reply<History>]) -> Bool {
  sent.get(choice.slot) is some(entry)
    and choice.is_move == (entry.next is not none)
    and is_accepted(choice.slot, choice.voters, entry.quorums, replies)
}

pub spec fn is_setup_of(setup: Setup, membership: Membership) -> Bool {
  setup.number == membership.number
    and setup.text == membership.text
    and setup.settings == membership.quorums.settings()
}

pub spec fn builds_on_parent(
  slot: Slot,
  entry: Sent,
  first: Setup,
  sent: Map<Slot, Sent>,
  choices: [Choice],
) -> Bool {
  some(parent) = entry.parent else return entry.base is none and slot.setup == first
  sent.get(parent) is some(earlier)
    and earlier.proposal.value.is_prefix_of(entry.proposal.value)
    and if parent.setup == slot.setup {
      // Once a move's proposal has been found, it's only ever proposed again.
      entry.base == parent.ballot
        and parent.ballot < slot.ballot
        and (earlier.next is none or entry.next == earlier.next)
    } else {
      entry.base is none
        and parent.ballot <= slot.ballot
        and earlier.next is some(next)
        and is_setup_of(slot.setup, next)
        and any choice in choices { choice.slot == parent }
    }
}

pub spec fn adds_only_own_change(entry: Sent, sent: Map<Slot, Sent>) -> Bool {
  every change in entry.proposal.value {
    entry.change == change
      or (entry.parent is some(parent)
        and sent.get(parent) is some(earlier)
        and earlier.proposal.value.has(change))
  }
}

// Whether a move had left each membership before this one, by the time that so many had begun.
spec fn has_reached(number: Int, choices: [Choice], begun: Int) -> Bool {
  every earlier in 1..number {
    any choice in choices {
      choice.is_move and choice.slot.setup.number == earlier and choice.begun <= begun
    }
  }
}

// If a choice came before this proposal's change, its voters promised this slot no lower ballot.
pub spec fn had_fresh_promises(slot: Slot, entry: Sent, choice: Choice) -> Bool {
  every id, vote in entry.promisers {
    if entry.change is some(change)
        and choice.begun <= change
        and choice.slot.setup == slot.setup
        and vote
        and choice.voters.get(id) is some(true) {
      choice.slot.ballot <= slot.ballot
    }
  }
}

// If a choice came before this read, and in its membership, the slot that it found is no earlier.
pub spec fn is_seen(choice: Choice, change: Int, found: Slot) -> Bool {
  choice.begun > change or choice.slot.setup != found.setup or choice.slot.ballot <= found.ballot
}

// The order of the register's history: by membership, and then by ballot.
pub spec fn is_at_or_after(later: Slot, earlier: Slot) -> Bool {
  later.setup.number > earlier.setup.number
    or (later.setup.number == earlier.setup.number and later.ballot >= earlier.ballot)
}

// The heart of Paxos: once a quorum has accepted a ballot, every later prepare round in that
// membership finds it, or something later.
proof fn base_reaches(rounds: Rounds, chosen: Choice, later: Slot) {
  require rounds.choices.has(chosen), rounds.sent.has(later)
  require later.setup == chosen.slot.setup, later.ballot > chosen.slot.ballot
  claim rounds.sent[later].parent is some(parent)
    and parent.setup == later.setup
    and parent.ballot >= chosen.slot.ballot

  entry = rounds.sent[later]
  quorums_overlap(entry.quorums, entry.promisers, chosen.voters)
  prove reaches(entry.base, chosen.slot.ballot)
}

// So a move that's been chosen is final.
proof fn move_is_final(rounds: Rounds, chosen: Choice, later: Slot) {
  require rounds.choices.has(chosen), chosen.is_move, rounds.sent.has(chosen.slot)
  require rounds.sent.has(later),
    later.setup == chosen.slot.setup,
    later.ballot >= chosen.slot.ballot
  claim rounds.sent[later].next == rounds.sent[chosen.slot].next
  decreases (later.ballot.round, later.ballot.proposer)

  if later.ballot != chosen.slot.ballot {
    base_reaches(rounds, chosen, later)
    if rounds.sent[later].parent is some(parent) { move_is_final(rounds, chosen, parent) }
  }
}

// Only one membership with each number is ever asked to accept anything.
pub proof fn numbers_are_unique(rounds: Rounds, a: Slot, b: Slot) {
  require rounds.sent.has(a), rounds.sent.has(b), a.setup.number == b.setup.number
  claim a.setup == b.setup
  decreases (a.setup.number, a.ballot.round, a.ballot.proposer, b.ballot.round, b.ballot.proposer)

  if rounds.sent[a].parent is some(before_a) and rounds.sent[b].parent is some(before_b) {
    if before_a.setup == a.setup {
      numbers_are_unique(rounds, before_a, b)
    } else if before_b.setup == b.setup {
      numbers_are_unique(rounds, a, before_b)
    } else {
      numbers_are_unique(rounds, before_a, before_b)
      (low, high) = if before_a.ballot <= before_b.ballot {
        (before_a, before_b)
      } else {
        (before_b, before_a)
      }

      if rounds.choices.first_where(choice => choice.slot == low) is some(chosen) {
        move_is_final(rounds, chosen, high)
      }
    }
  } else if rounds.sent[a].parent is some(before_a) and before_a.setup == a.setup {
    numbers_are_unique(rounds, before_a, b)
  } else if rounds.sent[b].parent is some(before_b) and before_b.setup == b.setup {
    numbers_are_unique(rounds, a, before_b)
  }
}

// A proposal that isn't a move's has a lower ballot than any in a later membership.
pub proof fn ballots_rise(rounds: Rounds, earlier: Slot, later: Slot) {
  require rounds.sent.has(earlier), rounds.sent[earlier].next is none, rounds.sent.has(later)
  require later.setup.number > earlier.setup.number
  claim later.ballot > earlier.ballot
  decreases (later.setup.number, later.ballot.round, later.ballot.proposer)

  if rounds.sent[later].parent is some(parent) {
    if parent.setup.number > earlier.setup.number {
      ballots_rise(rounds, earlier, parent)
    } else if rounds.choices.first_where(choice => choice.slot == parent) is some(chosen) {
      numbers_are_unique(rounds, earlier, parent)
      if earlier.ballot >= parent.ballot { move_is_final(rounds, chosen, earlier) }
    }
  }
}

// Whatever comes after a chosen change was built on that, or on something else that came after it.
pub proof fn parent_is_later(rounds: Rounds, chosen: Choice, later: Slot) {
  require rounds.choices.has(chosen), not chosen.is_move, rounds.sent.has(later)
  require is_at_or_after(later, chosen.slot), later != chosen.slot
  claim rounds.sent[later].parent is some(parent)
    and rounds.sent.has(parent)
    and is_at_or_after(parent, chosen.slot)
    and not is_at_or_after(parent, later)

  if later.setup.number == chosen.slot.setup.number {
    numbers_are_unique(rounds, later, chosen.slot)
    base_reaches(rounds, chosen, later)
  } else if rounds.sent[later].parent is some(parent)
      and parent.setup.number == chosen.slot.setup.number
      and rounds.choices.first_where(choice => choice.slot == parent) is some(move) {
    numbers_are_unique(rounds, parent, chosen.slot)
    if chosen.slot.ballot >= parent.ballot { move_is_final(rounds, move, chosen.slot) }
  }
}

pub proof fn later_builds_on(rounds: Rounds, chosen: Choice, later: Slot) {
  require rounds.choices.has(chosen), not chosen.is_move, rounds.sent.has(chosen.slot)
  require rounds.sent.has(later), is_at_or_after(later, chosen.slot)
  claim rounds.sent[chosen.slot].proposal.value.is_prefix_of(rounds.sent[later].proposal.value)
  decreases (later.setup.number, later.ballot.round, later.ballot.proposer)

  if later != chosen.slot {
    parent_is_later(rounds, chosen, later)
    if rounds.sent[later].parent is some(parent) { later_builds_on(rounds, chosen, parent) }
  }
}

// Without strays, a change that begins after a choice only proposes after it.
pub proof fn new_changes_come_later(rounds: Rounds, chosen: Choice, slot: Slot) {
  require rounds.choices.has(chosen), rounds.sent.has(slot), not rounds.had_stray
  require rounds.sent[slot].change is some(change) and change >= chosen.begun
  claim is_at_or_after(slot, chosen.slot)

  entry = rounds.sent[slot]
  prove every choice in rounds.choices {
    if choice.slot.setup.number == slot.setup.number and choice.begun <= chosen.begun {
      slot.ballot >= choice.slot.ballot and not choice.is_move
    }
  } by {
    numbers_are_unique(rounds, slot, choice.slot)
    quorums_overlap(entry.quorums, entry.promisers, choice.voters)
    if choice.is_move { move_is_final(rounds, choice, slot) }
  }
}

// A read that has missed no earlier choice in its own membership, and found no move there, has
// missed none in any other.
pub proof fn fresh_reads_come_later(rounds: Rounds, chosen: Choice, change: Int, slot: Slot) {
  require rounds.choices.has(chosen), change >= chosen.begun
  require rounds.sent.has(slot), rounds.sent[slot].next is none
  require every choice in rounds.choices { is_seen(choice, change, slot) }
  claim is_at_or_after(slot, chosen.slot)

  prove every choice in rounds.choices {
    if choice.slot.setup.number == slot.setup.number and choice.begun <= chosen.begun {
      slot.ballot >= choice.slot.ballot and not choice.is_move
    }
  } by {
    numbers_are_unique(rounds, slot, choice.slot)
    if choice.is_move { move_is_final(rounds, choice, slot) }
  }
}

// Whatever is proposed in a later membership goes back to a chosen move to that very membership.
pub proof fn comes_from_a_move(rounds: Rounds, slot: Slot) {
  require rounds.sent.has(slot), slot.setup.number > 1
  claim any choice in rounds.choices {
    rounds.sent.get(choice.slot) is some(move)
      and move.next is some(next)
      and is_setup_of(slot.setup, next)
      and move.proposal.value.is_prefix_of(rounds.sent[slot].proposal.value)
  }

  decreases (slot.ballot.round, slot.ballot.proposer)

  if rounds.sent[slot].parent is some(parent) and parent.setup == slot.setup {
    comes_from_a_move(rounds, parent)
  }
}

// An acceptor that voted in a later membership holds an earlier one's chosen value for good.
pub proof fn voter_keeps_value(rounds: Rounds, chosen: Choice, later: Choice, id: AcceptorId) {
  require rounds.choices.has(chosen), not chosen.is_move, rounds.sent.has(chosen.slot)
  require rounds.choices.has(later), later.slot.setup.number > chosen.slot.setup.number
  require later.voters.get(id) is some(true)
  claim rounds.acceptors.machines.get(Place { setup: later.slot.setup, id }) is some(machine)
    and machine.holds(rounds.sent[chosen.slot].proposal.value)

  prove every slot, entry in rounds.sent {
    if slot.setup == later.slot.setup {
      rounds.sent[chosen.slot].proposal.value.is_prefix_of(entry.proposal.value)
    }
  } by {
    later_builds_on(rounds, chosen, slot)
  }
}
