// The real acceptor, with a disk that can fail and a machine that can crash.

import ../acceptor { Acceptor }
import ../messages { Ballot, Proposal, Reply, Request }
import ../quorums { AcceptorId }

// The model's value is the list of the changes that made it, each by its number.
pub type History = List<Int>

// How a save goes.
pub type Save = works | fails_unwritten | fails_written

data SaveFailed {}

fn write<T: Owned + Copy>(edit disk: T, value: T, save: Save) {
  if save is not :fails_unwritten { disk = value }
  if save is not :works { fail SaveFailed {} }
}

// It only ever moves forward, even across a crash.
pub type AcceptorMachine {
  pub readonly running: Acceptor<History>,
  pub readonly saved: Acceptor<History>,
}
  claim follows(@saved, @running)

pub fn AcceptorMachine.new(id: AcceptorId) -> AcceptorMachine {
  AcceptorMachine { running: Acceptor.new(id), saved: Acceptor.new(id) }
}

// Returns none if the save failed.
pub fn AcceptorMachine.handle(edit self, request: Request<History>, save: Save) -> Reply<History>? {
  claim follows(@running, old @running)
  claim if save is :works { result is not none }
  claim if result is some(reply) {
    reply.acceptor == @running.id and match reply.answer {
      :promised(reported) =>
        @running.promised == reply.ballot and identical(reported, old @running.accepted)
      :accepted => reaches(reply.ballot, old @running.promised)
        and ballot_of(@running.accepted) == reply.ballot
      :refused(_) => true
    }
  }

  @running.handle(request, next => write(edit @saved, next, save)) catch SaveFailed {} {
    return none
  }
}

pub fn AcceptorMachine.crash(edit self) {
  claim follows(@running, old @running)

  @running = @saved
}

// Whether `later` is the same acceptor, and has forgotten nothing.
pub spec fn follows(later: Acceptor<History>, earlier: Acceptor<History>) -> Bool {
  later.id == earlier.id
    and reaches(later.promised, earlier.promised)
    and reaches(ballot_of(later.accepted), ballot_of(earlier.accepted))
}

// Whether a ballot is at least as high as another, where none is the lowest.
pub spec fn reaches(high: Ballot?, low: Ballot?) -> Bool {
  if low is some(lower) { high is some(higher) and higher >= lower } else { true }
}

pub spec fn ballot_of(proposal: Proposal<History>?) -> Ballot? { proposal?.ballot }
