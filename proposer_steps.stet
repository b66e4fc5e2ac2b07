// The steps that a proposer's calls are made of: bidding, counting replies, and proposing.

part of proposer

// A round is never used twice, even after a crash, or two values could share a ballot.
fn Proposer.bid<V: Owned, E>(edit self, save: fn(Round) fails E) fails ProposerError | E {
  if @highest.round == Int.max_value() { fail ProposerError.out_of_rounds }
  round = @highest.round.saturating_add(@lead)
  save(round)

  // Rivals go up a round with each change that they make while the caller pauses, so a fixed lead
  // could lose every time. It has to grow faster than the pauses do, and those often double.
  if @highest > @ballot { @lead = min(@lead * 16, max_lead) }
  @ballot.round = round
  @highest = @ballot
}

fn Proposer.start_round(edit self) -> Request<V> {
  // Whoever outbid a read may have settled the value since, and then needn't be outbid in turn.
  if @task is some(:read) and @attempts.is_empty() and @cargo is none { return @query() }

  // Until a move has left, each round starts with the new acceptors. They may have the register by
  // now, and then the old ones may be gone.
  if @task is some(:move(goal)) and @cargo is none and goal.number > @membership.number {
    @turn_to(goal)
  }

  @prepare()
}

fn Proposer.query(edit self) -> Request<V> {
  @enter(:querying(none, Set()))
  Request { setup: @setup, ask: :query(@ballot) }
}

fn Proposer.prepare(edit self) -> Request<V> {
  @enter(:preparing(none))
  Request { setup: @setup, ask: :prepare(@ballot) }
}

// Says `:outbid` at most once in a round, so that the caller schedules just one retry.
fn Proposer.note_rival(edit self, rival: Ballot) -> Next<V> {
  if rival <= @highest { return :wait }
  was_leading = @highest == @ballot
  @highest = rival
  if was_leading and @is_busy() { :outbid } else { :wait }
}

fn Proposer.count_holding<V: Owned + Copy>(edit self, reply: Reply<V>) -> Next<V> {
  require reply.acceptor < @votes.size

  if @phase is not :querying(_, _) { return :wait }
  if reply.answer.reported() is some(found) and edit @phase is :querying(latest, holders) {
    ballot = found.proposal.ballot
    if is_later(found, latest) {
      latest = found
      holders.clear()
    }

    if latest?.proposal.ballot == ballot { _ = holders.add(reply.acceptor) }
  }

  @votes[reply.acceptor] = true
  quorums = @target.quorums
  if not quorums.is_prepare_quorum(@votes) or not quorums.is_accept_quorum(@votes) { return :wait }

  if @phase is :querying(some(Entry { proposal, next: none }), holders)
      and quorums.is_accept_quorum(List.filled_by(@votes.size, id => holders.has(id))) {
    // It has won no bid, so it keeps its lead. Otherwise a writer that polls between its tries
    // could lose every time.
    return :done(@end(:committed(Commit { before: proposal.value, after: proposal.value })))
  }

  // Where no move has brought the register, a prepare round could only outbid the mover.
  if @phase is :querying(none, _) and @target.number > 1 { return :wait }
  :send(@prepare())
}

fn Proposer.count_promise<V: Owned + Copy, E>(
  edit self,
  reply: Reply<V>,
  change: fn(V) -> V fails E,
) -> Next<V> fails E {
  require reply.acceptor < @votes.size

  :preparing(known) = @phase else return :wait
  reported = reply.answer.reported()
  if @task is some(:move(goal))
      and reported is some(found)
      and (@target == goal or found.next?.value == goal) {
    _ = @in_doubt.add(goal)
  }

  if reported is some(found) and is_later(found, known) { @phase = :preparing(reported) }
  @votes[reply.acceptor] = true
  if not @target.quorums.is_prepare_quorum(@votes) { return :wait }

  if @base() is some(base) {
    ask = @propose(base, change)
    return :send(Request { setup: @setup, ask })
  }

  // No move has brought the register here. That's as it should be in a move's first step, which is
  // over once these acceptors could make an accept quorum too.
  if @target == @membership or not @target.quorums.is_accept_quorum(@votes) { return :wait }
  @turn_to(@membership)
  :send(@prepare())
}

// What this round builds on, under its own ballot. Only membership 1 starts from the initial value.
fn Proposer.base<V: Owned + Copy>(self) -> Entry<V>? {
  var base = match @phase {
    :preparing(some(latest)) => latest
    _ if @cargo is some(proposal) => Entry { proposal, next: none }
    _ if @target.number == 1 => Entry {
      proposal: Proposal { ballot: @ballot, value: @initial, lineage: Map() },
      next: none,
    }
    else => return none
  }

  base.proposal.ballot = @ballot
  base
}

fn Proposer.propose<V: Owned + Copy, E>(
  edit self,
  take base: Entry<V>,
  change: fn(V) -> V fails E,
) -> Ask<V> fails E {
  Entry { proposal, next } = take base
  if @is_arriving() {
    @enter(:arriving)
    return if next is some(later) { :accept_move(proposal, later) } else { :accept(proposal) }
  }

  // A move that's already under way wins over this proposer's own.
  destination = if next is some(found) {
    found.value
  } else if @task is some(:move(goal)) {
    goal
  } else {
    return :accept(@apply(proposal, change))
  }

  if @task is some(:move(goal)) and goal == destination { _ = @in_doubt.add(destination) }
  @enter(:leaving(proposal, destination))
  :accept_move(proposal, Box.of(destination))
}

fn Proposer.apply<V: Owned + Copy, E>(
  edit self,
  take base: Proposal<V>,
  change: fn(V) -> V fails E,
) -> Proposal<V> fails E {
  var proposal = base

  // An earlier attempt is part of the value, but perhaps only a few acceptors have that value. So
  // it's proposed again as it is.
  if proposal.lineage.get(@ballot.proposer) is some(round)
      and @attempts.get(round) is some(commit) {
    @enter(:accepting(commit))
    return proposal
  }

  after = if @task is some(:read) { proposal.value } else { change(proposal.value) }
  commit = Commit { before: proposal.value, after }
  proposal.value = commit.after
  proposal.lineage[@ballot.proposer] = @ballot.round
  @attempts[@ballot.round] = commit
  @enter(:accepting(commit))
  proposal
}

fn Proposer.count_acceptance<V: Owned + Copy>(edit self, acceptor: AcceptorId) -> Next<V> {
  require acceptor < @votes.size

  if @phase is not :accepting(_) | :leaving(_, _) | :arriving { return :wait }
  @votes[acceptor] = true
  if not @target.quorums.is_accept_quorum(@votes) { return :wait }

  match @phase {
    :accepting(commit) => {
      @lead = 1
      :done(@end(:committed(commit)))
    }
    :leaving(proposal, next) => {
      // The ballot can be used again, since it has proposed nothing in that membership.
      @cargo = proposal
      @turn_to(next)
      :send(@prepare())
    }
    :arriving => @arrive()
    :idle | :paused | :querying(_, _) | :preparing(_) => never
  }
}

// An accept quorum of the target has the register, so every prepare quorum there will find it.
fn Proposer.arrive(edit self) -> Next<V> {
  @membership = @target
  @cargo = none
  if @task is some(:move(goal)) {
    @lead = 1
    return :done(@end(if goal == @membership { :move_committed(goal) } else { :lost(@membership) }))
  }

  // A read has won its bid, and may well end without another. If pollers kept their leads, they'd
  // outleap the next mover.
  if @task is some(:read) { @lead = 1 }
  @enter(:paused)
  :moved(@membership)
}

// Whether its requests go to where a move ends, and not to where it starts.
fn Proposer.is_arriving(self) -> Bool {
  if @task is some(:move(goal)) { @target.number == goal.number } else { @target != @membership }
}

fn Proposer.turn_to(edit self, take target: Membership) {
  @setup = Setup.in_membership(@setup.name, target)
  @votes = List.filled(target.quorums.acceptor_count, false)
  @target = target
}

fn Proposer.enter(edit self, take phase: Phase<V>) {
  @phase = phase
  @votes = List.filled(@target.quorums.acceptor_count, false)
}

fn Proposer.end(edit self, take outcome: Outcome<V>) -> Outcome<V> {
  @attempts.clear()
  @task = none
  @cargo = none
  if @target != @membership { @turn_to(@membership) }
  @enter(:idle)
  outcome
}

fn is_later<V: Owned>(found: Entry<V>, known: Entry<V>?) -> Bool {
  if known is some(latest) { found.proposal.ballot > latest.proposal.ballot } else { true }
}
