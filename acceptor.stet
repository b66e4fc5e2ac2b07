// Acceptors are the register's memory. Each keeps one promise and one proposal.

must only panic explicitly

part acceptor_storage

import bytes { Anywhere, Bytes }
import json { Json }
import ./checksum
import ./messages { Answer, Ballot, Proposal, Reply, Request }
import ./old_acceptor { OldAcceptor }
import ./quorums { AcceptorId, Quorums }
import ./setup { Mismatch, Setup }
import ./storage { LoadError }

// An acceptor is its own saved state, so after a restart, carry on with the one that was saved
// last.
pub type Acceptor<V: Owned> {
  pub readonly id: AcceptorId,
  pub readonly setup: Setup,
  // It refuses every ballot below this one.
  internal readonly promised: Ballot?,
  internal readonly accepted: Proposal<V>?,
}
  claim if @accepted is some(proposal) { @promised is some(ballot) and proposal.ballot <= ballot }

// Only use this for an acceptor that has never replied. One that forgets can undo a commit.
pub fn Acceptor.new(id: AcceptorId, name: Str, quorums: Quorums) -> Acceptor<V> {
  Acceptor { id, setup: Setup(name, quorums), promised: none, accepted: none }
}

// Returns the reply to send. Unless that's a refusal, it first calls `save` with the new acceptor,
// which has to be on stable storage by the time that `save` returns. If `save` fails, so does this,
// and the acceptor carries on as if the request had been lost. A request with another name or other
// settings fails too, before anything is saved.
pub fn Acceptor.handle<V: Owned + Copy, E>(
  edit self,
  request: Request<V>,
  save: fn(Acceptor<V>) fails E,
) -> Reply<V> fails Mismatch | E {
  claim if fails { identical(self, old self) }
  claim if succeeds { result.acceptor == @id and result.ballot == request.ballot() }

  // It only ever answers its own register.
  claim @setup == old @setup
  claim if succeeds { request.setup == @setup and result.setup == @setup }

  // It only refuses a ballot below the one that it has promised, and says which that is.
  claim if succeeds {
    if old @promised is some(higher) and higher > request.ballot() {
      result.answer is :refused(named) and named == higher and identical(self, old self)
    } else {
      @promised == request.ballot() and match request.ask {
        :prepare(_) => result.answer is :promised(reported) and identical(reported, old @accepted)
        :accept(proposal) => result.answer is :accepted and identical(@accepted, some(proposal))
      }
    }
  }

  @setup.check_sender(request.setup)
  ballot = request.ballot()
  if @promised is some(promised) and promised > ballot {
    return Reply { setup: @setup, acceptor: @id, ballot, answer: :refused(promised) }
  }

  (accepted, answer) = match request.ask {
    :prepare(_) => (@accepted, Answer<V>.promised(@accepted))
    :accept(proposal) => (some(proposal), Answer<V>.accepted)
  }

  // Even a repeated request is saved. This acceptor may have been restored from a save that a crash
  // interrupted, which a power cut could still undo.
  next = Acceptor { id: @id, setup: @setup, promised: ballot, accepted }
  save(next)
  self = next
  Reply { setup: @setup, acceptor: @id, ballot, answer }
}
