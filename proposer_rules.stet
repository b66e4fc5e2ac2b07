// The terms in which a proposer's claims, and the model's, are written. The proposer runs none of
// this, and mustn't, or one slip would change both the code and what checks it.

part of proposer

// Where its own move goes, if it's making one.
internal fn Proposer.goal(self) -> Membership? {
  if @task is some(:move(goal)) { goal } else { none }
}

// Whether a reply agrees to the request that this proposer is waiting on.
spec fn Proposer.is_vote(self, reply: Reply<V>) -> Bool {
  reply.setup == @setup and reply.ballot == @ballot and match @phase {
    :idle | :paused => false
    :querying(_, _) => reply.answer.is_holding()
    :preparing(_) => reply.answer.is_promise()
    :accepting(_) | :leaving(_, _) | :arriving => reply.answer is :accepted
  }
}

// Whether a prepare round that has had this promise too has a value to build on.
spec fn Proposer.finds_register(self, promise: Reply<V>) -> Bool {
  @target.number == 1
    or @cargo is not none
    or @phase is :preparing(some(_))
    or promise.answer is not :promised(none)
}

// A bid wins over all that's known, but can't use up the rounds by leaping far beyond that.
spec fn is_next_bid(ballot: Ballot, highest: Ballot) -> Bool {
  ballot > highest and ballot.round - highest.round <= max_lead
}

// The next three say what a query's answers show, counting this one. This is the latest entry that
// they've reported.
internal fn Proposer.latest_held<V: Owned + Copy>(self, reply: Reply<V>) -> Entry<V>? {
  :querying(known, _) = @phase else return none
  reported = match reply.answer {
    :holds(some(proposal)) => Entry { proposal, next: none }
    :holds_move(proposal, next) => Entry { proposal, next }
    else => return known
  }

  if known is some(first) and first.proposal.ballot >= reported.proposal.ballot {
    known
  } else {
    reported
  }
}

// Whether this acceptor has reported that entry.
internal fn Proposer.is_holder<V: Owned + Copy>(self, reply: Reply<V>, id: AcceptorId) -> Bool {
  :querying(known, holders) = @phase else return false
  latest = @latest_held(reply)?.proposal.ballot
  (holders.has(id) and known?.proposal.ballot == latest)
    or (id == reply.acceptor
      and reply.answer is :holds(some(held)) | :holds_move(held, _)
      and held.ballot == latest)
}

internal fn Proposer.holders_with<V: Owned + Copy>(self, reply: Reply<V>) -> List<Bool> {
  List.filled_by(@votes.size, id => @is_holder(reply, id))
}
