// A proposer takes one change at a time through a prepare round and an accept round.

must only panic explicitly

import ./membership { Membership }
import ./messages { Ballot, Proposal, ProposerId, Reply, Request, Round }
import ./quorums { AcceptorId, Quorums }
import ./setup { Mismatch, Setup }

// The value that a change was handed, and the one that it computed.
pub data Commit<V: Owned> { before: V, after: V }

pub type Outcome<V: Owned> =
  | committed(Commit<V>)
  // The change hasn't taken effect, and never will.
  | unapplied
  // The change may have taken effect, or may still.
  | uncertain

// What the caller should do after a reply.
pub type Next<V: Owned> =
  | wait
  // Send this to every acceptor.
  | send(Request<V>)
  // A rival has a higher ballot. Call `retry` after a random pause, so that the two don't keep
  // outbidding each other. Go on passing in replies meanwhile, since this round may still succeed.
  | outbid
  // The change is over.
  | done(Outcome<V>)

pub type ProposerError = busy | idle | out_of_rounds | unknown_acceptor(AcceptorId)

pub ProposerError is Shown {
  fn text(self) -> Text {
    match self {
      :busy => "the proposer's last change hasn't ended"
      :idle => "the proposer has no change in progress"
      :out_of_rounds => "there's no higher round left to use"
      :unknown_acceptor(id) => "a reply came from acceptor {id}, which the quorums don't include"
    }
  }
}

internal type Phase<V: Owned> =
  | idle
  // It has gone on to another membership, and is waiting for `retry`.
  | paused
  // Holds the latest proposal that any promise has reported so far.
  | preparing(Proposal<V>?)
  // Holds what to report once a quorum has accepted.
  | accepting(Commit<V>)

// How many rounds a proposer bids above the highest that it knows of. The limit is more changes
// than rivals can save in any sensible pause, and still leaves room for 2^43 bids.
const max_lead = 1 << 20
type Lead = Int where 1 <= it <= max_lead

// It can't be copied, since the copy would go on to use the same ballots.
pub unique type Proposer<V: Owned> {
  // Where it makes its changes.
  pub readonly membership: Membership,
  pub readonly setup: Setup,
  internal readonly initial: V,
  // The latest ballot that this proposer has used.
  internal readonly ballot: Ballot,
  // The highest ballot that it has used or heard of.
  highest: Ballot,
  // The lead of its next round. It grows with each outbid round, until a change commits.
  lead: Lead = 1,
  internal readonly phase: Phase<V>,
  // Says of each acceptor whether it has agreed to this phase's request.
  internal readonly votes: List<Bool>,
  // Each value that this change has computed and sent out, by its round. Any one of them may still
  // take effect, until a later round is accepted by a quorum.
  internal readonly attempts: Map<Round, Commit<V>>,
}
  claim @setup == Setup.in_membership(@setup.name, @membership)
  claim @votes.size == @membership.quorums.acceptor_count
  claim @highest >= @ballot

// Makes a proposer on membership 1. `name` is the register's, and `initial` is its value before any
// change. `saved_round` is the last round that this proposer saved, or 0 if it has never run.
pub fn Proposer.new(
  id: ProposerId,
  name: Str,
  take quorums: Quorums,
  take initial: V,
  saved_round: Round,
) -> Proposer<V> {
  Proposer.in_membership(id, name, Membership.first(quorums), initial, saved_round)
}

// The same, on any membership. A proposer keeps its id and its saved round from one to the next.
pub fn Proposer.in_membership(
  id: ProposerId,
  name: Str,
  take membership: Membership,
  take initial: V,
  saved_round: Round,
) -> Proposer<V> {
  ballot = Ballot { round: saved_round, proposer: id }
  votes = List.filled(membership.quorums.acceptor_count, false)
  setup = Setup.in_membership(name, membership)
  Proposer {
    membership,
    setup,
    initial,
    ballot,
    highest: ballot,
    phase: :idle,
    votes,
    attempts: Map(),
  }
}

// Whether a change has begun, and hasn't ended.
pub fn Proposer.is_busy(self) -> Bool { @phase is not :idle }

// Begins a change, and returns the request to send to every acceptor. It first calls `save` with a
// new round, which has to be on stable storage by the time that `save` returns. If this fails, no
// change has begun.
pub fn Proposer.begin<V: Owned, E>(edit self, save: fn(Round) fails E) -> Request<V>
    fails ProposerError | E {
  claim if succeeds {
    result.ask is :prepare(ballot) and is_next_bid(ballot, old @highest) and result.setup == @setup
  }

  claim if succeeds { @phase is :preparing(_) and not (old self).is_busy() }
  claim if fails { identical(self, old self) }

  if @is_busy() { fail ProposerError.busy }
  @prepare(save)
}

// Goes on with the same change, in a round that outbids every ballot heard of so far. Call it after
// `:outbid`, or when replies have stopped coming. It saves as `begin` does. If it fails, the change
// is still in progress, in its old round.
pub fn Proposer.retry<V: Owned, E>(edit self, save: fn(Round) fails E) -> Request<V>
    fails ProposerError | E {
  claim if succeeds {
    result.ask is :prepare(ballot) and is_next_bid(ballot, old @highest) and result.setup == @setup
  }

  claim if succeeds { @phase is :preparing(_) and (old self).is_busy() }
  claim if fails { identical(self, old self) }

  if not @is_busy() { fail ProposerError.idle }
  @prepare(save)
}

// Puts the proposer on this membership, for when its old one's acceptors are gone. A change that's
// in progress goes on there when you call `retry`. Nothing commits in a membership that no move has
// brought the register to, so a wrong one does no harm.
pub fn Proposer.use_membership(edit self, membership: Membership) {
  claim @membership == membership and @is_busy() == (old self).is_busy()

  if membership == @membership { return }
  @membership = membership
  @setup = Setup.in_membership(@setup.name, membership)
  @enter(if @is_busy() { :paused } else { :idle })
}

// Handles a reply, however late or repeated it is. Once a prepare quorum has promised, this calls
// `change` with the current value and proposes its result, unless that value already includes this
// change. So `change` may give a result in each round, and at most one result takes effect. If it
// fails, so does this, nothing new is proposed, and the change is still in progress. The round
// keeps its promises, so the next one to arrive, even a repeat, calls `change` again. A reply only
// counts in its own membership. It fails if it has another name, or other settings for
// membership 1.
pub fn Proposer.receive<V: Owned + Copy, E>(
  edit self,
  reply: Reply<V>,
  change: fn(V) -> V fails E,
) -> Next<V> fails Mismatch | ProposerError | E {
  claim if reply.acceptor >= @membership.quorums.acceptor_count {
    fails and identical(self, old self)
  }

  claim if reply.setup != @setup { fails and identical(self, old self) }
  claim if succeeds and result is :send(request) { request.setup == @setup }

  // A change only ends when the caller is told so.
  claim @is_busy() == ((old self).is_busy() and not (succeeds and result is :done(_)))

  // The votes are just those that this phase's request has had, so none is dropped or made up. A
  // phase only ends when the caller is told so, even if `change` fails.
  claim if succeeds and result is :send(_) {
    @phase is :accepting(_) and not @votes.has(true)
  } else if @is_busy() {
    (@phase is :preparing(_)) == (old @phase is :preparing(_)) and every id, vote in @votes {
      vote == (old @votes[id] or (id == reply.acceptor and (old self).is_vote(reply)))
    }
  }

  // `:outbid` is only said when there's a change to retry, and once in a round. Every refusal is
  // remembered even so, and the next round outbids it.
  claim @ballot == old @ballot and @highest >= old @highest
  claim if succeeds {
    (result is :outbid) == (@is_busy() and old @highest == @ballot and @highest > @ballot)
  }

  claim if succeeds and reply.answer is :refused(rival) { @highest >= rival }

  // A round goes on as soon as its quorum has agreed, and not before.
  claim if succeeds {
    (result is :send(_))
      == (old @phase is :preparing(_)
        and reply.ballot == @ballot
        and reply.answer is :promised(_)
        and @membership.quorums.is_prepare_quorum((old @votes).with_item_at(reply.acceptor, true)))
  }

  claim if succeeds {
    (result is :done(:committed(_)))
      == (old @phase is :accepting(_)
        and reply.ballot == @ballot
        and reply.answer is :accepted
        and @membership.quorums.is_accept_quorum((old @votes).with_item_at(reply.acceptor, true)))
  }

  if @setup.is_other_membership(reply.setup) { return :wait }
  @setup.check_sender(reply.setup)
  if reply.acceptor >= @votes.size { fail ProposerError.unknown_acceptor(reply.acceptor) }

  match reply.answer {
    :refused(rival) => @note_rival(rival)
    _ if reply.ballot != @ballot => :wait
    :promised(reported) => {
      :preparing(known) = @phase else return :wait
      latest = later_of(known, reported)
      @phase = :preparing(latest)
      @votes[reply.acceptor] = true
      if not @membership.quorums.is_prepare_quorum(@votes) { return :wait }

      // Only the first membership starts from the initial value. A later one is empty until a move.
      if latest is none and @membership.number > 1 { return :wait }
      proposal = @propose(latest, change)
      :send(Request { setup: @setup, ask: :accept(proposal) })
    }
    :promised_move(_, _) => :wait
    :accepted => {
      :accepting(commit) = @phase else return :wait
      @votes[reply.acceptor] = true
      if not @membership.quorums.is_accept_quorum(@votes) { return :wait }
      @lead = 1
      :done(@end(:committed(commit)))
    }
  }
}

// Ends the change without waiting any longer. It's only unapplied if no value was ever sent. Even a
// refusal doesn't show that an acceptor never accepted one, since a request may arrive twice.
pub fn Proposer.give_up(edit self) -> Outcome<V> fails ProposerError {
  claim succeeds == (old self).is_busy()
  claim not @is_busy() and @highest == old @highest

  if not @is_busy() { fail :idle }
  @end(if @attempts.is_empty() { :unapplied } else { :uncertain })
}

// A round is never used twice, even after a crash, or two values could share a ballot.
fn Proposer.prepare<V: Owned, E>(edit self, save: fn(Round) fails E) -> Request<V>
    fails ProposerError | E {
  if @highest.round == Int.max_value() { fail ProposerError.out_of_rounds }
  round = @highest.round.saturating_add(@lead)
  save(round)

  // Rivals go up a round with each change that they make while the caller pauses, so a fixed lead
  // could lose every time. It has to grow faster than the pauses do, and those often double.
  if @highest > @ballot { @lead = min(@lead * 16, max_lead) }
  @ballot.round = round
  @highest = @ballot
  @enter(:preparing(none))
  Request { setup: @setup, ask: :prepare(@ballot) }
}

// Says `:outbid` at most once in a round, so that the caller schedules just one retry.
fn Proposer.note_rival(edit self, rival: Ballot) -> Next<V> {
  if rival <= @highest { return :wait }
  was_leading = @highest == @ballot
  @highest = rival
  if was_leading and @is_busy() { :outbid } else { :wait }
}

fn Proposer.propose<V: Owned + Copy, E>(
  edit self,
  latest: Proposal<V>?,
  change: fn(V) -> V fails E,
) -> Proposal<V> fails E {
  var proposal = match latest {
    some(found) => Proposal { ..found, ballot: @ballot }
    none => Proposal { ballot: @ballot, value: @initial, lineage: Map() }
  }

  // An earlier attempt is part of the value, but perhaps only a few acceptors have that value. So
  // it's proposed again as it is.
  if proposal.lineage.get(@ballot.proposer) is some(round)
      and @attempts.get(round) is some(commit) {
    @enter(:accepting(commit))
    return proposal
  }

  commit = Commit { before: proposal.value, after: change(proposal.value) }
  proposal.value = commit.after
  proposal.lineage[@ballot.proposer] = @ballot.round
  @attempts[@ballot.round] = commit
  @enter(:accepting(commit))
  proposal
}

fn Proposer.enter(edit self, take phase: Phase<V>) {
  @phase = phase
  @votes = List.filled(@membership.quorums.acceptor_count, false)
}

fn Proposer.end(edit self, take outcome: Outcome<V>) -> Outcome<V> {
  @attempts.clear()
  @enter(:idle)
  outcome
}

// Whether a reply agrees to the request that this proposer is waiting on.
spec fn Proposer.is_vote(self, reply: Reply<V>) -> Bool {
  reply.setup == @setup and reply.ballot == @ballot and match @phase {
    :idle | :paused => false
    :preparing(_) => reply.answer is :promised(_)
    :accepting(_) => reply.answer is :accepted
  }
}

// A bid wins over all that's known, but can't use up the rounds by leaping far beyond that.
spec fn is_next_bid(ballot: Ballot, highest: Ballot) -> Bool {
  ballot > highest and ballot.round - highest.round <= max_lead
}

fn later_of<V: Owned>(take first: Proposal<V>?, take second: Proposal<V>?) -> Proposal<V>? {
  if first is some(a) and not (second is some(b) and b.ballot > a.ballot) { first } else { second }
}
