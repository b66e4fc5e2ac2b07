// The real acceptor and proposer, on machines that can crash and have disks that can fail.

import ../acceptor { Acceptor }
import ../messages { Ballot, Proposal, Reply, Request, Round }
import ../proposer { Next, Outcome, Proposer }
import ../quorums { AcceptorId, Quorums }

// The model's value is the list of the changes that altered it, each by its number.
pub type History = List<Int>

// A change either adds its own number to the value that it's handed, or returns that as it is.
pub type Kind = append | read | compare_and_set(History)

pub fn Kind.alters(self, history: History) -> Bool {
  match self {
    :append => true
    :read => false
    :compare_and_set(expected) => history == expected
  }
}

// A save that a crash interrupts is one that fails, followed by a restart.
pub type Save = works | fails_in_doubt

data SaveFailed {}
data Declined {}

// Any restart may find what was last saved, or what any failed save has tried to write since.
pub data Storage<T: Owned + Copy> { durable: T, doubtful: List<T> = [] }

fn Storage.write(edit self, take value: T, save: Save) {
  if save is :fails_in_doubt {
    @doubtful.push(value)
    fail SaveFailed {}
  }

  self = Storage { durable: value }
}

fn Storage.read(self, version: Int) -> T { @doubtful.get(version) else @durable }

// However it restarts, it never falls behind its last save.
pub type AcceptorMachine {
  pub readonly running: Acceptor<History>,
  pub readonly storage: Storage<Acceptor<History>>,
}
  claim follows(@running, @storage.durable)
  claim every version in @storage.doubtful { follows(version, @storage.durable) }

pub fn AcceptorMachine.new(id: AcceptorId, name: Str, quorums: Quorums) -> AcceptorMachine {
  acceptor = Acceptor<History>.new(id, name, quorums)
  AcceptorMachine { running: acceptor, storage: Storage { durable: acceptor } }
}

// Returns none if the save failed, or the request is a stranger's.
pub fn AcceptorMachine.handle(edit self, request: Request<History>, save: Save) -> Reply<History>? {
  claim if save is :works and request.setup == @running.setup { result is not none }

  // An acceptor only agrees to a request once its new state has been saved.
  claim if result is some(reply) and reply.answer is not :refused(_) {
    identical(@storage.durable, @running) and @storage.doubtful.is_empty()
  }

  @running.handle(request, next => @storage.write(next, save)) catch _ { return none }
}

pub fn AcceptorMachine.crash(edit self, version: Int) { @running = @storage.read(version) }

// Whether a test is true of the proposal in memory, and of each one that may be on the disk.
pub spec fn AcceptorMachine.holds_only(self, passes: fn(Proposal<History>?) -> Bool) -> Bool {
  passes(@running.accepted)
    and passes(@storage.durable.accepted)
    and every version in @storage.doubtful { passes(version.accepted) }
}

pub type ProposerMachine {
  pub readonly running: Proposer<History>,
  pub readonly storage: Storage<Round>,
  // The number of the change that it's making, or made last.
  pub readonly change: Int,
  pub readonly kind: Kind,
}
  claim @running.initial.is_empty()
  claim @running.ballot.round >= @storage.durable
  claim every round in @storage.doubtful { round >= @storage.durable }
  // A proposer only uses a round once it has been saved.
  claim if @running.is_busy() { @running.ballot.round == @storage.durable }

pub fn ProposerMachine.new(id: Int, name: Str, quorums: Quorums) -> ProposerMachine {
  ProposerMachine {
    running: Proposer.new(id, name, quorums, [], saved_round: 0),
    storage: Storage { durable: 0 },
    change: 0,
    kind: :append,
  }
}

// Each of the next four returns none if the proposer's call failed.
pub fn ProposerMachine.begin(edit self, change: Int, kind: Kind, save: Save) -> Request<History>? {
  claim if result is some(request) { request.ask is :prepare(_) }

  request = @running.begin(round => @storage.write(round, save)) catch _ { return none }
  @change = change
  @kind = kind
  request
}

pub fn ProposerMachine.retry(edit self, save: Save) -> Request<History>? {
  claim if result is some(request) { request.ask is :prepare(_) }

  @running.retry(round => @storage.write(round, save)) catch _ { return none }
}

// A change of any kind may decline to compute a value.
pub fn ProposerMachine.receive(edit self, reply: Reply<History>, declines: Bool) -> Next<History>? {
  claim if result is some(:send(request)) { request.ask is :accept(_) }
  claim if not declines
      and reply.setup == @running.setup
      and reply.acceptor < @running.membership.quorums.acceptor_count {
    result is not none
  }

  change = @change
  kind = @kind
  @running.receive(reply, history => {
    if declines { fail Declined {} }
    if kind.alters(history) { history + [change] } else { history }
  }) catch _ {
    return none
  }
}

pub fn ProposerMachine.give_up(edit self) -> Outcome<History>? {
  @running.give_up() catch _ { return none }
}

pub fn ProposerMachine.crash(edit self, version: Int) {
  @running = Proposer.new(
    @running.ballot.proposer,
    @running.setup.name,
    @running.membership.quorums,
    [],
    @storage.read(version),
  )
}

// Whether `later` is the same acceptor, and has forgotten nothing.
spec fn follows(later: Acceptor<History>, earlier: Acceptor<History>) -> Bool {
  later.id == earlier.id
    and later.setup == earlier.setup
    and reaches(later.promised, earlier.promised)
    and reaches(ballot_of(later.accepted), ballot_of(earlier.accepted))
}

// Whether a ballot is at least as high as another, where none is the lowest.
pub spec fn reaches(high: Ballot?, low: Ballot?) -> Bool {
  if low is some(lower) { high is some(higher) and higher >= lower } else { true }
}

pub spec fn ballot_of(proposal: Proposal<History>?) -> Ballot? { proposal?.ballot }
