// All of the acceptors, of every membership, and every reply that they've ever sent.

import ../acceptor { Acceptor }
import ../membership { Membership }
import ../messages { Ballot, Reply, Request }
import ../quorums { AcceptorId }
import ../setup { Setup }
import ./machines {
  AcceptorMachine, History, Save, ballot_of, reaches, reported_ballot, voted_ballot,
}

// Names one acceptor.
pub data Place { setup: Setup, id: AcceptorId }

pub type Acceptors {
  pub readonly machines: Map<Place, AcceptorMachine> = Map(),
  pub readonly replies: List<Reply<History>> = [],
}
  claim every place, machine in @machines {
    machine.running.id == place.id and machine.running.setup == place.setup
  }
  claim every reply in @replies {
    @machines.get(Place { setup: reply.setup, id: reply.acceptor }) is some(machine)
      and remembers(machine.storage.durable, reply)
  }
  // No acceptor breaks a promise: it never accepts a lower ballot than one that it promised, unless
  // it did so first and the promise reported that ballot or a later one.
  claim every promise in @replies {
    every vote in @replies { is_kept(promise, vote) }
  }
  // The same goes for any proposal that it may yet tell a query of.
  claim every promise in @replies {
    @machines.get(Place { setup: promise.setup, id: promise.acceptor }) is some(machine)
      and machine.is_always(acceptor => allows(promise, ballot_of(acceptor.accepted)))
  }

pub fn Acceptors.new() -> Acceptors { Acceptors {} }

// No acceptor is made twice, since it would forget.
pub fn Acceptors.make(edit self, id: AcceptorId, name: Str, membership: Membership) {
  place = Place { setup: Setup.in_membership(name, membership), id }
  if not @machines.has(place) { @machines[place] = AcceptorMachine(id, name, membership) }
}

pub fn Acceptors.deliver(edit self, place: Place, request: Request<History>, save: Save) {
  require @machines.has(place)

  if @machines[place].handle(request, save) is some(reply) { @replies.push(reply) }
}

pub fn Acceptors.crash(edit self, place: Place, version: Int) {
  require @machines.has(place)

  @machines[place].crash(version)
}

spec fn remembers(saved: Acceptor<History>, reply: Reply<History>) -> Bool {
  match reply.answer {
    :promised(_) | :promised_move(_, _) =>
      reaches(saved.promised, reply.ballot) and reaches(reply.ballot, reported_ballot(reply))
    :accepted | :holds(_) | :holds_move(_, _) =>
      reaches(ballot_of(saved.accepted), voted_ballot(reply))
    :refused(_) => true
  }
}

spec fn is_kept(promise: Reply<History>, vote: Reply<History>) -> Bool {
  vote.setup != promise.setup
    or vote.acceptor != promise.acceptor
    or allows(promise, voted_ballot(vote))
}

// Whether an acceptor that sent this reply could have accepted this ballot.
spec fn allows(promise: Reply<History>, accepted: Ballot?) -> Bool {
  if promise.answer.is_promise() and accepted is some(ballot) and ballot < promise.ballot {
    reaches(reported_ballot(promise), ballot)
  } else {
    true
  }
}
