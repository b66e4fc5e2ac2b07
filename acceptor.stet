// Acceptors are the register's memory. Each keeps one promise and one proposal.

must only panic explicitly

import bytes { Bytes }
import json { Json }
import ./messages { Ballot, Proposal, Reply, Request }
import ./quorums { AcceptorId }

// An acceptor is its own saved state, so after a restart, carry on with the one that was saved
// last.
pub type Acceptor<V: Owned> {
  pub readonly id: AcceptorId,
  // It refuses every ballot below this one.
  internal readonly promised: Ballot?,
  internal readonly accepted: Proposal<V>?,
}
  claim if @accepted is some(proposal) { @promised is some(ballot) and proposal.ballot <= ballot }

pub Acceptor<V: Owned + Bytes<For>> is Bytes
pub Acceptor<V: Owned + Json> is Json { is_saved = true }

// Only use this for an acceptor that has never replied. One that forgets can undo a commit.
pub fn Acceptor.new(id: AcceptorId) -> Acceptor<V> {
  Acceptor { id, promised: none, accepted: none }
}

// Returns the reply to send. If the request changes the acceptor, it first calls `save` with the
// new one, which has to be on stable storage by the time that `save` returns. If `save` fails, so
// does this, and the acceptor carries on as if the request had been lost.
pub fn Acceptor.handle<V: Owned + Copy, E>(
  edit self,
  request: Request<V>,
  save: fn(Acceptor<V>) fails E,
) -> Reply<V> fails E {
  claim if fails { identical(self, old self) }

  ballot = request.ballot()
  if @promised is some(promised) and promised > ballot {
    return Reply { acceptor: @id, ballot, answer: :refused(promised) }
  }

  if @changed_by(request) is some(next) {
    save(next)
    self = next
  }

  match request {
    :prepare(_) => Reply { acceptor: @id, ballot, answer: :promised(@accepted) }
    :accept(_) => Reply { acceptor: @id, ballot, answer: :accepted }
  }
}

// Returns the acceptor that has granted the request, or none if the request is a repeat.
fn Acceptor.changed_by<V: Owned + Copy>(self, request: Request<V>) -> Acceptor<V>? {
  require not (@promised is some(promised) and promised > request.ballot())

  match request {
    :prepare(ballot) if @promised == ballot => none
    :prepare(ballot) => Acceptor { ..self, promised: ballot }
    // A ballot only ever has one proposal, so there's no need to compare the values.
    :accept(proposal) if @accepted?.ballot == proposal.ballot => none
    :accept(proposal) => Acceptor { id: @id, promised: proposal.ballot, accepted: proposal }
  }
}
