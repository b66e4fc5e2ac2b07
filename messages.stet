// What proposers and acceptors send each other. V is the type of the register's value.

import bytes { Bytes }
import json { Json }
import ./membership { Membership }
import ./quorums { AcceptorId }
import ./setup { Setup }

// Any number will do, as long as no two proposers share one.
pub type ProposerId = Int

// Each proposer counts its rounds from 1.
pub type Round = Int where it >= 0

// Names one attempt at a change. The higher round wins, and the higher proposer breaks a tie.
pub data Ballot { round: Round, proposer: ProposerId }

Ballot is Ordered

pub data Proposal<V: Owned> {
  ballot: Ballot,
  value: V,
  // For each proposer, the round of its latest change that's part of this value. That's how one
  // that was outbid learns whether its change took effect anyway.
  lineage: Map<ProposerId, Round>,
}

// A proposer's request goes to every acceptor of the membership that its setup names.
pub data Request<V: Owned> { setup: Setup, ask: Ask<V> }

pub type Ask<V: Owned> =
  // Asks for a promise to refuse all lower ballots, and for the latest accepted proposal.
  | prepare(Ballot)
  | accept(Proposal<V>)
  // The same, of a proposal that the register should move to this membership with this value.
  // The box keeps every other request small, and so quick to pass around.
  | accept_move(Proposal<V>, Box<Membership>)
  // Asks for the latest accepted proposal, and no promise. The ballot only labels the reply.
  | query(Ballot)

// An acceptor's reply to the request that had this ballot. It goes to `ballot.proposer`.
pub data Reply<V: Owned> { setup: Setup, acceptor: AcceptorId, ballot: Ballot, answer: Answer<V> }

pub type Answer<V: Owned> =
  // Holds the latest proposal that the acceptor has accepted, if there is one.
  | promised(Proposal<V>?)
  // The same, if that proposal is a move's.
  | promised_move(Proposal<V>, Box<Membership>)
  | accepted
  // Holds the higher ballot that the acceptor has promised.
  | refused(Ballot)
  // These answer a query. They say what the two kinds of promise do, and promise nothing.
  | holds(Proposal<V>?)
  | holds_move(Proposal<V>, Box<Membership>)

// `is_saved` sends the version of the user's value along with it. Otherwise a machine with another
// build would take the value to be of its own version, and could commit what it had misread.
pub Request<V: Owned + Bytes<For>> is Bytes { is_saved = true }
pub Request<V: Owned + Json> is Json { is_saved = true }
pub Reply<V: Owned + Bytes<For>> is Bytes { is_saved = true }
pub Reply<V: Owned + Json> is Json { is_saved = true }

pub fn Request.ballot(self) -> Ballot {
  match @ask {
    :prepare(ballot) | :query(ballot) => ballot
    :accept(proposal) | :accept_move(proposal, _) => proposal.ballot
  }
}

// A proposal, and where it moves the register to if it's a move's.
internal data Entry<V: Owned> { proposal: Proposal<V>, next: Box<Membership>? }

// What a promise, or the answer to a query, says that its acceptor has accepted.
internal fn Answer.reported<V: Owned + Copy>(self) -> Entry<V>? {
  match self {
    :promised(some(proposal)) | :holds(some(proposal)) => Entry { proposal, next: none }
    :promised_move(proposal, next) | :holds_move(proposal, next) => Entry { proposal, next }
    :promised(none) | :holds(none) | :accepted | :refused(_) => none
  }
}

internal spec fn Answer.is_promise(self) -> Bool { self is :promised(_) | :promised_move(_, _) }
internal spec fn Answer.is_holding(self) -> Bool { self is :holds(_) | :holds_move(_, _) }

// The answer of an acceptor that promises, and has accepted this. `next` is where it moves to.
internal fn Answer.promise(take accepted: Proposal<V>?, take next: Box<Membership>?) -> Answer<V> {
  some(membership) = take next else return :promised(accepted)
  some(proposal) = take accepted else return :promised(none)
  :promised_move(proposal, membership)
}

// The same acceptor's answer to a query.
internal fn Answer.holding(take accepted: Proposal<V>?, take next: Box<Membership>?) -> Answer<V> {
  some(membership) = take next else return :holds(accepted)
  some(proposal) = take accepted else return :holds(none)
  :holds_move(proposal, membership)
}
