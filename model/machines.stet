// The real acceptor and proposer, on machines that can crash and have disks that can fail.

import ../acceptor { Acceptor }
import ../messages { Ballot, Proposal, Reply, Request, Round }
import ../proposer { Next, Outcome, Proposer }
import ../quorums { AcceptorId, Quorums }

// The model's value is the list of the changes that made it, each by its number.
pub type History = List<Int>

// How a save goes.
pub type Save = works | fails_unwritten | fails_written

data SaveFailed {}
data Declined {}

fn write<T: Owned + Copy>(edit disk: T, value: T, save: Save) {
  if save is not :fails_unwritten { disk = value }
  if save is not :works { fail SaveFailed {} }
}

// It only ever moves forward, even across a crash.
pub type AcceptorMachine {
  pub readonly running: Acceptor<History>,
  pub readonly saved: Acceptor<History>,
}
  claim follows(@saved, @running)

pub fn AcceptorMachine.new(id: AcceptorId) -> AcceptorMachine {
  AcceptorMachine { running: Acceptor.new(id), saved: Acceptor.new(id) }
}

// Returns none if the save failed.
pub fn AcceptorMachine.handle(edit self, request: Request<History>, save: Save) -> Reply<History>? {
  claim follows(@running, old @running)
  claim if save is :works { result is not none }
  claim holds_only(@running, (old self).running, request)
  claim identical(@saved, old @saved) or holds_only(@saved, (old self).running, request)
  claim if result is some(reply) {
    reply.acceptor == @running.id and match reply.answer {
      :promised(reported) =>
        @running.promised == reply.ballot and identical(reported, old @running.accepted)
      :accepted => reaches(reply.ballot, old @running.promised)
        and ballot_of(@running.accepted) == reply.ballot
      :refused(_) => true
    }
  }

  @running.handle(request, next => write(edit @saved, next, save)) catch SaveFailed {} {
    return none
  }
}

pub fn AcceptorMachine.crash(edit self) {
  claim follows(@running, old @running)

  @running = @saved
}

pub type ProposerMachine {
  pub readonly running: Proposer<History>,
  pub readonly saved: Round,
  // The number of the change that it's making, or made last.
  pub readonly change: Int,
}
  claim @saved >= @running.ballot.round and @running.initial.is_empty()

pub fn ProposerMachine.new(id: Int, quorums: Quorums) -> ProposerMachine {
  ProposerMachine { running: Proposer.new(id, quorums, [], saved_round: 0), saved: 0, change: 0 }
}

// Each of the next four returns none if the proposer's call failed.
pub fn ProposerMachine.begin(edit self, change: Int, save: Save) -> Request<History>? {
  claim result is none | some(:prepare(_))

  request = @running.begin(round => write(edit @saved, round, save)) catch _ { return none }
  @change = change
  request
}

pub fn ProposerMachine.retry(edit self, save: Save) -> Request<History>? {
  claim result is none | some(:prepare(_))

  @running.retry(round => write(edit @saved, round, save)) catch _ { return none }
}

// A change adds its own number to the value that it's handed, or else declines to compute one.
pub fn ProposerMachine.receive(edit self, reply: Reply<History>, declines: Bool) -> Next<History>? {
  change = @change
  @running.receive(reply, history => {
    if declines { fail Declined {} }
    history + [change]
  }) catch _ {
    return none
  }
}

pub fn ProposerMachine.give_up(edit self) -> Outcome<History>? {
  @running.give_up() catch _ { return none }
}

pub fn ProposerMachine.crash(edit self) {
  @running = Proposer.new(@running.ballot.proposer, @running.quorums, [], @saved)
}

// Whether an acceptor holds the proposal that it held before, or else the request's.
pub spec fn holds_only(
  after: Acceptor<History>,
  before: Acceptor<History>,
  request: Request<History>,
) -> Bool {
  identical(after.accepted, before.accepted)
    or (request is :accept(proposal) and identical(after.accepted, some(proposal)))
}

// Whether `later` is the same acceptor, and has forgotten nothing.
pub spec fn follows(later: Acceptor<History>, earlier: Acceptor<History>) -> Bool {
  later.id == earlier.id
    and reaches(later.promised, earlier.promised)
    and reaches(ballot_of(later.accepted), ballot_of(earlier.accepted))
}

// Whether a ballot is at least as high as another, where none is the lowest.
pub spec fn reaches(high: Ballot?, low: Ballot?) -> Bool {
  if low is some(lower) { high is some(higher) and higher >= lower } else { true }
}

pub spec fn ballot_of(proposal: Proposal<History>?) -> Ballot? { proposal?.ballot }
