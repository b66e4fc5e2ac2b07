// The terms in which a proposer's claims, and the model's, are written. The proposer runs none of
// this, and mustn't, or one slip would change both the code and what checks it.

part of proposer

// The first seven are the claims of `receive`. `next` is what it returned, or none if it failed.

// A reply from another register or membership, or from an acceptor that doesn't exist, changes
// nothing. It fails, unless it's from another membership of this register.
spec fn ignores_strangers<V: Owned>(
  before: Proposer<V>,
  reply: Reply<V>,
  next: Next<V>?,
  after: Proposer<V>,
) -> Bool {
  if reply.setup == before.setup {
    reply.acceptor < before.target.quorums.acceptor_count
      or (next is none and identical(after, before))
  } else if reply.setup.name == before.setup.name
      and (reply.setup.number > 1 or before.setup.number > 1) {
    next is some(:wait) and identical(after, before)
  } else {
    next is none and identical(after, before)
  }
}

// A change only ends when the caller is told so, and the same goes for leaving a membership. A
// request names the membership that it's for.
spec fn tells_its_user<V: Owned>(before: Proposer<V>, next: Next<V>?, after: Proposer<V>) -> Bool {
  after.is_busy() == (before.is_busy() and next is not some(:done(_)))
    and (if next is some(:send(request)) { request.setup == after.setup } else { true })
    and if next is some(:moved(told) | :done(:move_committed(told) | :lost(told))) {
      after.membership == told and told == before.target
    } else {
      after.membership == before.membership
    }
}

// The votes are just those that this phase's request has had, so none is dropped or made up. A
// phase only ends when the caller is told so, even if `change` fails.
spec fn keeps_true_votes<V: Owned>(
  before: Proposer<V>,
  reply: Reply<V>,
  next: Next<V>?,
  after: Proposer<V>,
) -> Bool {
  if next is some(:send(request)) {
    (after.phase is :preparing(_)) == (request.ask is :prepare(_)) and not after.votes.has(true)
  } else if next is some(:moved(_)) {
    after.phase is :paused
  } else if after.is_busy() {
    (after.phase is :preparing(_)) == (before.phase is :preparing(_))
      and (after.phase is :querying(_, _)) == (before.phase is :querying(_, _))
      and after.target == before.target
      and every id, vote in after.votes {
        vote == (before.votes[id] or (id == reply.acceptor and before.is_vote(reply)))
      }
  } else {
    true
  }
}

// `:outbid` is only said when there's a change to retry, and once in a round. Every refusal is
// remembered even so, and the next round outbids it.
spec fn heeds_refusals<V: Owned>(
  before: Proposer<V>,
  reply: Reply<V>,
  next: Next<V>?,
  after: Proposer<V>,
) -> Bool {
  if after.ballot != before.ballot or after.highest < before.highest { return false }
  some(said) = next else return true
  is_news = after.is_busy() and before.highest == after.ballot and after.highest > after.ballot
  (said is :outbid) == is_news
    and if reply.setup == before.setup and reply.answer is :refused(rival) {
      after.highest >= rival
    } else {
      true
    }
}

// A round goes on as soon as its quorum has agreed, and not before. But nothing is proposed in a
// membership that the register hasn't reached, and there a move waits for both of the quorums.
spec fn goes_on_at_quorum<V: Owned>(before: Proposer<V>, reply: Reply<V>, next: Next<V>) -> Bool {
  can_prepare = before.makes_prepare_quorum(reply)
  can_accept = before.makes_accept_quorum(reply)
  match before.phase {
    :querying(_, _) => true
    :preparing(_) => {
      is_here = before.finds_register(reply)
      proposes = next is :send(Request { ask: :accept(_) | :accept_move(_, _), .. })
      turns_back = next is :send(Request { ask: :prepare(_), .. })
      proposes == (can_prepare and is_here)
        and turns_back
          == (can_prepare and can_accept and not is_here and before.target != before.membership)
        and next is not :done(:committed(_))
    }
    :idle | :paused | :accepting(_) | :leaving(_, _) | :arriving => (next is :send(_)
          | :moved(_)
          | :done(_))
        == can_accept
      and (next is :done(:committed(_))) == (before.phase is :accepting(_) and can_accept)
  }
}

// A read decides as soon as the answers make both quorums, and not before. It ends if they show a
// settled value, and otherwise prepares, unless the register hasn't reached this membership.
spec fn decides_read<V: Owned + Copy>(before: Proposer<V>, reply: Reply<V>, next: Next<V>) -> Bool {
  if before.phase is not :querying(_, _) { return true }
  latest = before.latest_held(reply)
  if not (before.makes_prepare_quorum(reply) and before.makes_accept_quorum(reply))
      or (latest is none and before.target.number > 1) {
    next is :wait | :outbid
  } else if latest is some(Entry { proposal, next: none })
      and before.target.quorums.is_accept_quorum(before.holders_with(reply)) {
    next is :done(:committed(commit))
      and identical(commit.before, proposal.value)
      and identical(commit.after, proposal.value)
  } else {
    next is :send(Request { ask: :prepare(_), .. })
  }
}

// Its own move is in doubt once it has sent that move's proposal, or a promise has reported it.
spec fn notes_own_move<V: Owned>(
  before: Proposer<V>,
  reply: Reply<V>,
  next: Next<V>,
  after: Proposer<V>,
) -> Bool {
  some(:move(goal)) = before.task else return true
  is_sent = next is :send(Request { setup, ask: :accept_move(_, named) })
    and named.value == goal
    and setup.number < goal.number
  is_found =
    before.is_vote(reply) and reply.answer is :promised_move(_, named) and named.value == goal
  not (is_sent or is_found) or after.in_doubt.has(goal)
}

// Where its own move goes, if it's making one.
internal fn Proposer.goal(self) -> Membership? {
  if @task is some(:move(goal)) { goal } else { none }
}

// Whether a reply agrees to the request that this proposer is waiting on.
spec fn Proposer.is_vote(self, reply: Reply<V>) -> Bool {
  reply.setup == @setup and reply.ballot == @ballot and match @phase {
    :idle | :paused => false
    :querying(_, _) => reply.answer.is_holding()
    :preparing(_) => reply.answer.is_promise()
    :accepting(_) | :leaving(_, _) | :arriving => reply.answer is :accepted
  }
}

// These two say whether a reply is a vote, and the votes make that quorum with it.
spec fn Proposer.makes_prepare_quorum(self, reply: Reply<V>) -> Bool {
  @is_vote(reply) and @target.quorums.is_prepare_quorum(@votes.with_item_at(reply.acceptor, true))
}

spec fn Proposer.makes_accept_quorum(self, reply: Reply<V>) -> Bool {
  @is_vote(reply) and @target.quorums.is_accept_quorum(@votes.with_item_at(reply.acceptor, true))
}

// Whether a prepare round that has had this promise too has a value to build on.
spec fn Proposer.finds_register(self, promise: Reply<V>) -> Bool {
  @target.number == 1
    or @cargo is not none
    or @phase is :preparing(some(_))
    or promise.answer is not :promised(none)
}

// A bid wins over all that's known, but can't use up the rounds by leaping far beyond that.
spec fn is_next_bid(ballot: Ballot, highest: Ballot) -> Bool {
  ballot > highest and ballot.round - highest.round <= max_lead
}

// The next three say what a query's answers show, counting this one. This is the latest entry that
// they've reported.
internal fn Proposer.latest_held<V: Owned + Copy>(self, reply: Reply<V>) -> Entry<V>? {
  :querying(known, _) = @phase else return none
  reported = match reply.answer {
    :holds(some(proposal)) => Entry { proposal, next: none }
    :holds_move(proposal, next) => Entry { proposal, next }
    else => return known
  }

  if known is some(first) and first.proposal.ballot >= reported.proposal.ballot {
    known
  } else {
    reported
  }
}

// Whether this acceptor has reported that entry.
internal fn Proposer.is_holder<V: Owned + Copy>(self, reply: Reply<V>, id: AcceptorId) -> Bool {
  :querying(known, holders) = @phase else return false
  latest = @latest_held(reply)?.proposal.ballot
  (holders.has(id) and known?.proposal.ballot == latest)
    or (id == reply.acceptor
      and reply.answer is :holds(some(held)) | :holds_move(held, _)
      and held.ballot == latest)
}

internal fn Proposer.holders_with<V: Owned + Copy>(self, reply: Reply<V>) -> List<Bool> {
  List.filled_by(@votes.size, id => @is_holder(reply, id))
}
