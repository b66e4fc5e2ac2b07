// All of the acceptors, of every membership, and every reply that they've ever sent.

import ../acceptor { Acceptor }
import ../membership { Membership }
import ../messages { Ballot, Reply, Request }
import ../quorums { AcceptorId }
import ../setup { Setup }
import ./machines { AcceptorMachine, History, Save, ballot_of, reaches, reported_ballot }

// Names one acceptor.
pub data Place { setup: Setup, id: AcceptorId }

pub type Acceptors {
  pub readonly machines: Map<Place, AcceptorMachine> = Map(),
  pub readonly replies: List<Reply<History>> = [],
}
  claim every place, machine in @machines {
    machine.running.id == place.id and machine.running.setup == place.setup
  }
  claim every reply in @replies {
    @machines.get(Place { setup: reply.setup, id: reply.acceptor }) is some(machine)
      and remembers(machine.storage.durable, reply)
  }
  // No acceptor breaks a promise: it never accepts a lower ballot than one that it promised, unless
  // it did so first and the promise reported that ballot or a later one.
  claim every promise in @replies {
    every vote in @replies { is_kept(promise, vote) }
  }

pub fn Acceptors.new() -> Acceptors { Acceptors {} }

// No acceptor is made twice, since it would forget.
pub fn Acceptors.make(edit self, id: AcceptorId, name: Str, membership: Membership) {
  place = Place { setup: Setup.in_membership(name, membership), id }
  if not @machines.has(place) { @machines[place] = AcceptorMachine(id, name, membership) }
}

pub fn Acceptors.deliver(edit self, place: Place, request: Request<History>, save: Save) {
  require @machines.has(place)

  if @machines[place].handle(request, save) is some(reply) { @replies.push(reply) }
}

pub fn Acceptors.crash(edit self, place: Place, version: Int) {
  require @machines.has(place)

  @machines[place].crash(version)
}

spec fn remembers(saved: Acceptor<History>, reply: Reply<History>) -> Bool {
  match reply.answer {
    :promised(_) | :promised_move(_, _) =>
      reaches(saved.promised, reply.ballot) and reaches(reply.ballot, reported_ballot(reply))
    :accepted => reaches(ballot_of(saved.accepted), reply.ballot)
    :refused(_) | :holds(_) | :holds_move(_, _) => true
  }
}

spec fn is_kept(promise: Reply<History>, vote: Reply<History>) -> Bool {
  if promise.answer.is_promise()
      and vote.answer is :accepted
      and vote.setup == promise.setup
      and vote.acceptor == promise.acceptor
      and vote.ballot < promise.ballot {
    reaches(reported_ballot(promise), vote.ballot)
  } else {
    true
  }
}
