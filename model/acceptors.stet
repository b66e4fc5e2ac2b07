// All of the acceptors, and every reply that they've ever sent.

import ../acceptor { Acceptor }
import ../messages { Ballot, Reply, Request }
import ../quorums { Quorums }
import ./machines { AcceptorMachine, History, Save, ballot_of, reaches }

pub type Acceptors {
  pub readonly machines: List<AcceptorMachine>,
  pub readonly replies: List<Reply<History>>,
}
  claim every id, machine in @machines { machine.running.id == id }
  claim every reply in @replies {
    reply.acceptor < @machines.size and remembers(@machines[reply.acceptor].storage.durable, reply)
  }
  // No acceptor breaks a promise: it never accepts a lower ballot than one that it promised, unless
  // it did so first and the promise reported that ballot or a later one.
  claim every promise in @replies {
    every vote in @replies { is_kept(promise, vote) }
  }

pub fn Acceptors.new(name: Str, quorums: Quorums) -> Acceptors {
  claim result.machines.size == quorums.acceptor_count and result.replies.is_empty()

  machines = List.filled_by(quorums.acceptor_count, id => AcceptorMachine(id, name, quorums))
  Acceptors { machines, replies: [] }
}

pub fn Acceptors.deliver(edit self, id: Size, request: Request<History>, save: Save) {
  require id < @machines.size

  if @machines[id].handle(request, save) is some(reply) { @replies.push(reply) }
}

pub fn Acceptors.crash(edit self, id: Size, version: Int) {
  require id < @machines.size

  @machines[id].crash(version)
}

spec fn remembers(saved: Acceptor<History>, reply: Reply<History>) -> Bool {
  match reply.answer {
    :promised(reported) =>
      reaches(saved.promised, reply.ballot) and reaches(reply.ballot, ballot_of(reported))
    :promised_move(reported, _) =>
      reaches(saved.promised, reply.ballot) and reply.ballot >= reported.ballot
    :accepted => reaches(ballot_of(saved.accepted), reply.ballot)
    :refused(_) => true
  }
}

pub spec fn is_kept(promise: Reply<History>, vote: Reply<History>) -> Bool {
  if promise.answer is :promised(reported)
      and vote.answer is :accepted
      and vote.acceptor == promise.acceptor
      and vote.ballot < promise.ballot {
    reaches(ballot_of(reported), vote.ballot)
  } else {
    true
  }
}
