// A proposer takes one change at a time through a prepare round and an accept round.

must only panic explicitly

import ./messages { Ballot, Proposal, ProposerId, Reply, Request, Round }
import ./quorums { AcceptorId, Quorums }

// The value that a change was handed, and the one that it computed.
pub data Commit<V: Owned> { before: V, after: V }

pub type Outcome<V: Owned> =
  | committed(Commit<V>)
  // The change hasn't taken effect, and never will.
  | unapplied
  // The change may have taken effect, or may still.
  | uncertain

// What the caller should do after a reply.
pub type Next<V: Owned> =
  | wait
  // Send this to every acceptor.
  | send(Request<V>)
  // The change is over.
  | done(Outcome<V>)

pub type ProposerError = busy | idle | out_of_rounds | unknown_acceptor(AcceptorId)

pub ProposerError is Shown {
  fn text(self) -> Text {
    match self {
      :busy => "the proposer's last change hasn't ended"
      :idle => "the proposer has no change in progress"
      :out_of_rounds => "there's no higher round left to use"
      :unknown_acceptor(id) => "a reply came from acceptor {id}, which the quorums don't include"
    }
  }
}

internal type Phase<V: Owned> =
  | idle
  // Holds the latest proposal that any promise has reported so far.
  | preparing(Proposal<V>?)
  // Holds what to report once a quorum has accepted.
  | accepting(Commit<V>)

pub type Proposer<V: Owned> {
  internal readonly quorums: Quorums,
  internal readonly initial: V,
  // The latest ballot that this proposer has used.
  internal readonly ballot: Ballot,
  internal readonly phase: Phase<V>,
  // Says of each acceptor whether it has agreed to this phase's request.
  internal readonly votes: List<Bool>,
}
  claim @votes.size == @quorums.acceptor_count

// `initial` is the register's value before any change. `saved_round` is the last round that this
// proposer saved, or 0 if it has never run.
pub fn Proposer.new(
  id: ProposerId,
  take quorums: Quorums,
  take initial: V,
  saved_round: Round,
) -> Proposer<V> {
  votes = List.filled(quorums.acceptor_count, false)
  Proposer {
    quorums,
    initial,
    ballot: Ballot { round: saved_round, proposer: id },
    phase: :idle,
    votes,
  }
}

// Whether a change has begun, and hasn't ended.
pub fn Proposer.is_busy(self) -> Bool { @phase is not :idle }

// Begins a change, and returns the request to send to every acceptor. It first calls `save` with a
// new round, which has to be on stable storage by the time that `save` returns. If this fails, no
// change has begun.
pub fn Proposer.begin<V: Owned, E>(edit self, save: fn(Round) fails E) -> Request<V>
    fails ProposerError | E {
  claim if fails { identical(self, old self) }

  if @is_busy() { fail ProposerError.busy }
  round = @ballot.round.checked_add(1) else fail ProposerError.out_of_rounds
  save(round)
  @ballot.round = round
  @enter(:preparing(none))
  :prepare(@ballot)
}

// Handles a reply, however late or repeated it is. Once a prepare quorum has promised, this calls
// `change` with the current value, and proposes its result. If `change` fails, so does this, and
// nothing is proposed.
pub fn Proposer.receive<V: Owned + Copy, E>(
  edit self,
  reply: Reply<V>,
  change: fn(V) -> V fails E,
) -> Next<V> fails ProposerError | E {
  if reply.acceptor >= @votes.size { fail ProposerError.unknown_acceptor(reply.acceptor) }
  if reply.ballot != @ballot { return :wait }

  match reply.answer {
    :promised(reported) => {
      :preparing(known) = @phase else return :wait
      latest = later_of(known, reported)
      @phase = :preparing(latest)
      @votes[reply.acceptor] = true
      if @quorums.is_prepare_quorum(@votes) {
        :send(:accept(@propose(latest, change)))
      } else {
        :wait
      }
    }
    :accepted => {
      :accepting(commit) = @phase else return :wait
      @votes[reply.acceptor] = true
      if @quorums.is_accept_quorum(@votes) { :done(@end(:committed(commit))) } else { :wait }
    }
    :refused(_) => :wait
  }
}

// Ends the change without waiting any longer. A refusal doesn't show that an acceptor never
// accepted it, since the request may have arrived twice. So it's only unapplied if no value was
// ever sent.
pub fn Proposer.give_up(edit self) -> Outcome<V> fails ProposerError {
  match @phase {
    :idle => fail :idle
    :preparing(_) => @end(:unapplied)
    :accepting(_) => @end(:uncertain)
  }
}

fn Proposer.propose<V: Owned + Copy, E>(
  edit self,
  latest: Proposal<V>?,
  change: fn(V) -> V fails E,
) -> Proposal<V> fails E {
  before = latest?.value else @initial
  after = change(before)
  @enter(:accepting(Commit { before, after }))
  Proposal { ballot: @ballot, value: after }
}

fn Proposer.enter(edit self, take phase: Phase<V>) {
  @phase = phase
  @votes = List.filled(@quorums.acceptor_count, false)
}

fn Proposer.end(edit self, take outcome: Outcome<V>) -> Outcome<V> {
  @enter(:idle)
  outcome
}

fn later_of<V: Owned>(take first: Proposal<V>?, take second: Proposal<V>?) -> Proposal<V>? {
  if first is some(a) and not (second is some(b) and b.ballot > a.ballot) { first } else { second }
}
