// Acceptors are the register's memory. Each keeps one promise and one proposal.

must only panic explicitly

import bytes { Bytes }
import json { Json }
import ./membership { Membership }
import ./messages { Answer, Ballot, Proposal, Reply, Request }
import ./old_acceptor { OldAcceptor }
import ./quorums { AcceptorId, Quorums }
import ./setup { Mismatch, Setup }
import ./wire { WireSetup }

// An acceptor is its own saved state, so after a restart, carry on with the one that was saved
// last.
pub type Acceptor<V: Owned> {
  pub readonly id: AcceptorId,
  pub readonly setup: Setup,
  // It refuses every ballot below this one.
  internal readonly promised: Ballot?,
  internal readonly accepted: Proposal<V>?,
  // Where that proposal moves the register to, if it's a move's.
  internal readonly next: Box<Membership>?,
  durability: Durability = Durability { is_known: false },
}
  claim if @accepted is some(proposal) { @promised is some(ballot) and proposal.ballot <= ballot }

// Whether an acceptor has seen a save of its state succeed. One that was loaded hasn't. It may have
// been restored from a save that a crash interrupted, which a power cut could still undo.
type Durability { is_known: Bool }

// It's no part of the saved state, so an acceptor is equal to what it saved.
Durability is Equal {
  fn equals(self, _other: Self) -> Bool { true }
}

// What storage.stet writes of an acceptor. An Acceptor itself has no line for Bytes or Json, so
// that nobody can save one without its checksum.
internal type SavedAcceptor<V: Owned> {
  id: AcceptorId,
  setup: WireSetup,
  promised: Ballot?,
  accepted: Proposal<V>?,
}
  claim if @accepted is some(proposal) { @promised is some(ballot) and proposal.ballot <= ballot }

// `is_saved` records the version of the user's value, so that a later build can upgrade it.
pub SavedAcceptor<V: Owned + Bytes<For>> is Bytes { is_saved = true }
pub SavedAcceptor<V: Owned + Json> is Json { is_saved = true }

// Only use these two for an acceptor that has never replied. One that forgets can undo a commit.
// The first makes one of membership 1.
pub fn Acceptor.new(id: AcceptorId, name: Str, quorums: Quorums) -> Acceptor<V> {
  Acceptor.in_membership(id, name, Membership.first(quorums))
}

pub fn Acceptor.in_membership(id: AcceptorId, name: Str, membership: Membership) -> Acceptor<V> {
  setup = Setup.in_membership(name, membership)
  Acceptor { id, setup, promised: none, accepted: none, next: none }
}

internal fn Acceptor.to_saved<V: Owned + Copy>(self) -> SavedAcceptor<V> {
  setup = WireSetup.of(@setup, @next?.value)
  SavedAcceptor { id: @id, setup, promised: @promised, accepted: @accepted }
}

internal fn Acceptor.from_saved(take saved: SavedAcceptor<V>) -> Acceptor<V> {
  SavedAcceptor { id, setup: written, promised, accepted } = take saved
  (setup, next) = written.unpack()
  Acceptor { id, setup, promised, accepted, next: next.map(membership => Box.of(membership)) }
}

// Brings over an acceptor that was saved before registers had names. That has no name or
// settings, so these have to be the ones that its proposers were using.
pub fn Acceptor.from_old<V: Owned + Copy>(
  saved: OldAcceptor<V>,
  name: Str,
  quorums: Quorums,
) -> Acceptor<V> {
  claim result.id == saved.id and result.setup == Setup(name, quorums) and result.next is none
  claim result.promised == saved.promised and identical(result.accepted, saved.accepted)

  setup = Setup(name, quorums)
  Acceptor { id: saved.id, setup, promised: saved.promised, accepted: saved.accepted, next: none }
}

// Returns the reply to send. Unless that's a refusal, it first calls `save` with the new acceptor,
// which has to be on stable storage by the time that `save` returns. If `save` fails, so does this,
// and the acceptor carries on as if the request had been lost. A request with another name,
// membership or settings fails too, before anything is saved. A query is never refused, and is
// answered without saving, unless the acceptor holds a value and hasn't saved since it was loaded.
pub fn Acceptor.handle<V: Owned + Copy, E>(
  edit self,
  request: Request<V>,
  save: fn(Acceptor<V>) fails E,
) -> Reply<V> fails Mismatch | E {
  claim if fails { identical(self, old self) }
  claim if succeeds { result.acceptor == @id and result.ballot == request.ballot() }

  // It only ever answers its own register and membership.
  claim @setup == old @setup
  claim if succeeds { request.setup == @setup and result.setup == @setup }

  // It only refuses a ballot below the one that it has promised, and says which that is.
  claim if succeeds {
    if request.ask is not :query(_)
        and old @promised is some(higher)
        and higher > request.ballot() {
      result.answer is :refused(named) and named == higher and identical(self, old self)
    } else {
      (request.ask is :query(_) or @promised == request.ballot()) and match request.ask {
        :prepare(_) => if old @accepted is some(held) and old @next is some(next) {
          result.answer is :promised_move(reported, named)
            and identical(reported, held)
            and named == next
        } else {
          result.answer is :promised(reported) and identical(reported, old @accepted)
        }
        :accept(proposal) =>
          result.answer is :accepted and identical(@accepted, some(proposal)) and @next is none
        :accept_move(proposal, next) =>
          result.answer is :accepted and identical(@accepted, some(proposal)) and @next == next
        :query(_) => if @accepted is some(held) and @next is some(next) {
          result.answer is :holds_move(reported, named)
            and identical(reported, held)
            and named == next
        } else {
          result.answer is :holds(reported) and identical(reported, @accepted)
        }
      }
    }
  }

  // A query changes nothing, so it can't be why a later request is refused.
  claim if request.ask is :query(_) {
    identical(self, Acceptor { ..old self, durability: @durability })
  }

  claim if succeeds and result.answer is not :refused(_) { @can_vouch() }

  @setup.check_sender(request.setup)
  ballot = request.ballot()
  if request.ask is not :query(_) and @promised is some(promised) and promised > ballot {
    return Reply { setup: @setup, acceptor: @id, ballot, answer: :refused(promised) }
  }

  (accepted, next, answer): (Proposal<V>?, Box<Membership>?, Answer<V>) = match request.ask {
    :prepare(_) => (@accepted, @next, Answer.promise(@accepted, @next))
    :accept(proposal) => (proposal, none, :accepted)
    :accept_move(proposal, next) => (proposal, next, :accepted)
    :query(_) => return @answer_query(ballot, save)
  }

  // Even a repeated request is saved, since what this acceptor loaded may not be durable.
  updated = Acceptor { id: @id, setup: @setup, promised: ballot, accepted, next }
  save(updated)
  self = updated
  @durability.is_known = true
  Reply { setup: @setup, acceptor: @id, ballot, answer }
}

// Whether any proposal that it holds is known to be on stable storage.
internal fn Acceptor.can_vouch(self) -> Bool { @accepted is none or @durability.is_known }

fn Acceptor.answer_query<V: Owned + Copy, E>(
  edit self,
  ballot: Ballot,
  save: fn(Acceptor<V>) fails E,
) -> Reply<V> fails E {
  // A read may commit on the strength of this answer, so no power cut may take the proposal back.
  if not @can_vouch() {
    save(self)
    @durability.is_known = true
  }

  Reply { setup: @setup, acceptor: @id, ballot, answer: Answer.holding(@accepted, @next) }
}
