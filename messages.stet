// What proposers and acceptors send each other. V is the type of the register's value.

import bytes { Bytes }
import json { Json }
import ./quorums { AcceptorId }
import ./setup { Setup }

// Any number will do, as long as no two proposers share one.
pub type ProposerId = Int

// Each proposer counts its rounds from 1.
pub type Round = Int where it >= 0

// Names one attempt at a change. The higher round wins, and the higher proposer breaks a tie.
pub data Ballot { round: Round, proposer: ProposerId }

Ballot is Ordered

pub data Proposal<V: Owned> {
  ballot: Ballot,
  value: V,
  // For each proposer, the round of its latest change that's part of this value. That's how one
  // that was outbid learns whether its change took effect anyway.
  lineage: Map<ProposerId, Round>,
}

// A proposer's request goes to every acceptor. Each message has its sender's setup.
pub data Request<V: Owned> { setup: Setup, ask: Ask<V> }

pub type Ask<V: Owned> =
  // Asks for a promise to refuse all lower ballots, and for the latest accepted proposal.
  | prepare(Ballot)
  | accept(Proposal<V>)

// An acceptor's reply to the request that had this ballot. It goes to `ballot.proposer`.
pub data Reply<V: Owned> { setup: Setup, acceptor: AcceptorId, ballot: Ballot, answer: Answer<V> }

pub type Answer<V: Owned> =
  // Holds the latest proposal that the acceptor has accepted, if there is one.
  | promised(Proposal<V>?)
  | accepted
  // Holds the higher ballot that the acceptor has promised.
  | refused(Ballot)

// `is_saved` sends the version of the user's value along with it. Otherwise a machine with another
// build would take the value to be of its own version, and could commit what it had misread.
pub Request<V: Owned + Bytes<For>> is Bytes { is_saved = true }
pub Request<V: Owned + Json> is Json { is_saved = true }
pub Reply<V: Owned + Bytes<For>> is Bytes { is_saved = true }
pub Reply<V: Owned + Json> is Json { is_saved = true }

pub fn Request.ballot(self) -> Ballot {
  match @ask {
    :prepare(ballot) => ballot
    :accept(proposal) => proposal.ballot
  }
}
