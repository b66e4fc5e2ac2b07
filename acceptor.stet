// Acceptors are the register's memory. Each keeps one promise and one proposal.

must only panic explicitly

import bytes { Bytes }
import json { Json }
import ./messages { Answer, Ballot, Proposal, Reply, Request }
import ./quorums { AcceptorId }

// An acceptor is its own saved state, so after a restart, carry on with the one that was saved
// last.
pub type Acceptor<V: Owned> {
  pub readonly id: AcceptorId,
  // It refuses every ballot below this one.
  internal readonly promised: Ballot?,
  internal readonly accepted: Proposal<V>?,
}
  claim if @accepted is some(proposal) { @promised is some(ballot) and proposal.ballot <= ballot }

// `is_saved` records the version of the user's value, so that a later build can upgrade it.
pub Acceptor<V: Owned + Bytes<For>> is Bytes { is_saved = true }
pub Acceptor<V: Owned + Json> is Json { is_saved = true }

// Only use this for an acceptor that has never replied. One that forgets can undo a commit.
pub fn Acceptor.new(id: AcceptorId) -> Acceptor<V> {
  Acceptor { id, promised: none, accepted: none }
}

// Returns the reply to send. Unless that's a refusal, it first calls `save` with the new acceptor,
// which has to be on stable storage by the time that `save` returns. If `save` fails, so does this,
// and the acceptor carries on as if the request had been lost.
pub fn Acceptor.handle<V: Owned + Copy, E>(
  edit self,
  request: Request<V>,
  save: fn(Acceptor<V>) fails E,
) -> Reply<V> fails E {
  claim if fails { identical(self, old self) }
  claim if succeeds { result.acceptor == @id and result.ballot == request.ballot() }

  // It only refuses a ballot below the one that it has promised, and says which that is.
  claim if succeeds {
    if old @promised is some(higher) and higher > request.ballot() {
      result.answer is :refused(named) and named == higher and identical(self, old self)
    } else {
      @promised == request.ballot() and match request {
        :prepare(_) => result.answer is :promised(reported) and identical(reported, old @accepted)
        :accept(proposal) => result.answer is :accepted and identical(@accepted, some(proposal))
      }
    }
  }

  ballot = request.ballot()
  if @promised is some(promised) and promised > ballot {
    return Reply { acceptor: @id, ballot, answer: :refused(promised) }
  }

  (accepted, answer) = match request {
    :prepare(_) => (@accepted, Answer<V>.promised(@accepted))
    :accept(proposal) => (some(proposal), Answer<V>.accepted)
  }

  // Even a repeated request is saved. This acceptor may have been restored from a save that a crash
  // interrupted, which a power cut could still undo.
  next = Acceptor { id: @id, promised: ballot, accepted }
  save(next)
  self = next
  Reply { acceptor: @id, ballot, answer }
}
