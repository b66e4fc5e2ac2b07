// The real acceptor and proposer, on machines that can crash and have disks that can fail.

import ../acceptor { Acceptor }
import ../membership { Membership }
import ../messages { Ballot, Entry, Proposal, Reply, Request, Round }
import ../outcomes { Commit, Next, Outcome }
import ../proposer { Proposer }
import ../quorums { AcceptorId, Quorums }
import ../setup { Setup }

// The model's value is the list of the changes that altered it, each by its number.
pub type History = List<Int>

// A change either adds its own number to the value that it's handed, or returns that as it is. A
// `read` is made by a change, and a `poll` is a plain read.
pub type Kind = append | read | compare_and_set(History) | poll

pub fn Kind.alters(self, history: History) -> Bool {
  match self {
    :append => true
    :read | :poll => false
    :compare_and_set(expected) => history == expected
  }
}

// A save that a crash interrupts is one that fails, followed by a restart.
pub type Save = works | fails_in_doubt

data SaveFailed {}
data Declined {}

// Any restart may find what was last saved, or what any failed save has tried to write since.
pub data Storage<T: Owned + Copy> { durable: T, doubtful: List<T> = [] }

fn Storage.write(edit self, take value: T, save: Save) {
  if save is :fails_in_doubt {
    @doubtful.push(value)
    fail SaveFailed {}
  }

  self = Storage { durable: value }
}

fn Storage.read(self, version: Int) -> T { @doubtful.get(version) else @durable }

// However it restarts, it never falls behind its last save.
pub type AcceptorMachine {
  pub readonly running: Acceptor<History>,
  pub readonly storage: Storage<Acceptor<History>>,
}
  claim follows(@running, @storage.durable)
  claim every version in @storage.doubtful { follows(version, @storage.durable) }
  // It only vouches for a proposal that no crash can take back.
  claim @is_always(
    acceptor => not acceptor.can_vouch()
      or ballot_of(acceptor.accepted) == ballot_of(@storage.durable.accepted)
  )
  claim every version in @storage.doubtful { version.accepted is none or not version.can_vouch() }
  claim @storage.durable.accepted is none or not @storage.durable.can_vouch()

pub fn AcceptorMachine.new(id: AcceptorId, name: Str, membership: Membership) -> AcceptorMachine {
  acceptor = Acceptor<History>.in_membership(id, name, membership)
  AcceptorMachine { running: acceptor, storage: Storage { durable: acceptor } }
}

// Returns none if the save failed, or the request is a stranger's.
pub fn AcceptorMachine.handle(edit self, request: Request<History>, save: Save) -> Reply<History>? {
  claim if save is :works and request.setup == @running.setup { result is not none }

  // An acceptor only agrees to a request once its new state has been saved.
  claim if result is some(reply)
      and request.ask is not :query(_)
      and reply.answer is not :refused(_) {
    is_same_state(@storage.durable, @running) and @storage.doubtful.is_empty()
  }

  // A query changes no promise or proposal, and what it reports has been saved. If the acceptor
  // could already vouch for that, it's answered even if the disk has failed, and nothing is
  // written.
  claim if request.ask is :query(_) { is_same_state(@running, old @running) }
  claim if request.ask is :query(_) and result is some(reply) {
    reported_ballot(reply) == ballot_of(@storage.durable.accepted)
  }

  claim if request.ask is :query(_)
      and request.setup == @running.setup
      and (old @running).can_vouch() {
    result is not none and identical(self, old self)
  }

  @running.handle(request, next => @storage.write(next, save)) catch _ { return none }
}

pub fn AcceptorMachine.crash(edit self, version: Int) { @running = @storage.read(version) }

// Whether a test is true of the acceptor in memory, and of each one that may be on the disk.
pub spec fn AcceptorMachine.is_always(self, passes: fn(Acceptor<History>) -> Bool) -> Bool {
  passes(@running)
    and passes(@storage.durable)
    and every version in @storage.doubtful { passes(version) }
}

// Whether it has a value that's built on this one, and will after any restart.
pub spec fn AcceptorMachine.holds(self, value: History) -> Bool {
  @is_always(acceptor => acceptor.accepted is some(proposal) and value.is_prefix_of(proposal.value))
}

pub type ProposerMachine {
  pub readonly running: Proposer<History>,
  pub readonly storage: Storage<Round>,
  // The setup of the register's membership 1, and of the one that the proposer's cargo has left.
  pub readonly first: Setup,
  pub readonly left: Setup,
  // The number of the change or the move that it's making, or made last.
  pub readonly change: Int,
  pub readonly kind: Kind,
}
  claim @running.initial.is_empty()
  claim @running.ballot.round >= @storage.durable
  claim every round in @storage.doubtful { round >= @storage.durable }
  // A proposer only uses a round once it has been saved.
  claim if @running.is_busy() { @running.ballot.round == @storage.durable }
  claim @running.setup.name == @first.name
  claim fits(@running.membership, @first) and fits(@running.target, @first)
  claim is_on_course(@running)
  claim if @running.is_busy() {
    (@running.task is some(:read)) == (@kind is :poll and @running.goal() is none)
  }

pub fn ProposerMachine.new(id: Int, name: Str, quorums: Quorums) -> ProposerMachine {
  ProposerMachine {
    running: Proposer.new(id, name, quorums, [], saved_round: 0),
    storage: Storage { durable: 0 },
    first: Setup(name, quorums),
    left: Setup(name, quorums),
    change: 0,
    kind: :append,
  }
}

// Each of the next four returns none if the proposer's call failed.
pub fn ProposerMachine.begin(
  edit self,
  change: Int,
  kind: Kind,
  goal: Membership?,
  save: Save,
) -> Request<History>? {
  claim if result is some(request) {
    if kind is :poll and goal is none {
      request.ask is :query(_)
    } else {
      request.ask is :prepare(_)
    }
  }

  request = if goal is some(next) {
    @running.begin_move(next, round => @storage.write(round, save)) catch _ { return none }
  } else if kind is :poll {
    @running.begin_read(round => @storage.write(round, save)) catch _ { return none }
  } else {
    @running.begin(round => @storage.write(round, save)) catch _ { return none }
  }

  @change = change
  @kind = kind
  request
}

pub fn ProposerMachine.retry(edit self, save: Save) -> Request<History>? {
  claim if result is some(request) {
    request.ask is :prepare(_) or (request.ask is :query(_) and @kind is :poll)
  }

  @running.retry(round => @storage.write(round, save)) catch _ { return none }
}

// A change of any kind may decline to compute a value.
pub fn ProposerMachine.receive(edit self, reply: Reply<History>, declines: Bool) -> Next<History>? {
  proved require if reply.setup == @running.setup and reply.answer is :promised_move(_, next) {
    next.number == reply.setup.number + 1
  }

  // These claims spare the cluster's proofs from reading the proposer's code.
  claim identical(@storage, old @storage) and @first == old @first
  claim @change == old @change and @kind == old @kind and @running.ballot == old @running.ballot
  claim if old @running.phase is :preparing(_) {
    @left == old @left
      and @running.goal() == old @running.goal()
      and identical(@running.cargo, old @running.cargo)
      and match result {
        none | some(:wait | :outbid) => goes_on_preparing(old self, reply, self)
        some(:send(request)) => match request.ask {
          :prepare(_) => @running.cargo is none and prepares_again(old self, reply, request, self)
          :accept(proposal) =>
            request.setup == @running.setup and proposes(old self, reply, proposal, none, self)
          :accept_move(proposal, next) => request.setup == @running.setup
            and proposes(old self, reply, proposal, next.value, self)
          :query(_) => false
        }
        some(:moved(_) | :done(_)) => false
      }
  } else if result is some(:send(request)) {
    request.ask is :prepare(ballot) and ballot == @running.ballot
  }

  claim match old @running.phase {
    :querying(_, _) => @left == old @left and asks_on(old self, reply, result, self)
    :preparing(_) => true
    :idle | :paused | :accepting(_) | :leaving(_, _) | :arriving => stays_or_goes_on(old self, self)
  }

  // A plain read never computes its change, so that can't decline. Nor does an idle proposer.
  claim if (not declines or old @running.task is some(:read) or not (old @running).is_busy())
      and reply.setup == old @running.setup
      and reply.acceptor < old @running.votes.size {
    result is not none
  }

  change = @change
  kind = @kind
  is_leaving = @running.phase is :leaving(_, _)
  next = @running.receive(reply, history => {
    if declines { fail Declined {} }
    if kind.alters(history) { history + [change] } else { history }
  }) catch _ {
    return none
  }

  if is_leaving and next is :send(_) { @left = reply.setup }
  next
}

pub fn ProposerMachine.give_up(edit self) -> Outcome<History>? {
  @running.give_up() catch _ { return none }
}

pub fn ProposerMachine.use_membership(edit self, membership: Membership) {
  require fits(membership, @first)

  @running.use_membership(membership) catch _ {}
}

pub fn ProposerMachine.crash(edit self, version: Int, membership: Membership) {
  require fits(membership, @first)

  id = @running.ballot.proposer
  @running = Proposer.in_membership(id, @first.name, membership, [], @storage.read(version))
}

// The latest entry that a prepare round's promises reported, counting this reply.
pub fn ProposerMachine.latest_with(self, reply: Reply<History>) -> Entry<History>? {
  :preparing(known) = @running.phase else return none
  reported = match reply.answer {
    :promised(some(proposal)) => Entry { proposal, next: none }
    :promised_move(proposal, next) => Entry { proposal, next }
    else => return known
  }

  if known is some(first) and first.proposal.ballot >= reported.proposal.ballot {
    known
  } else {
    reported
  }
}

// What the round would then build on, unless that's the initial value.
pub spec fn ProposerMachine.start_with(self, reply: Reply<History>) -> Proposal<History>? {
  @latest_with(reply)?.proposal else @running.cargo
}

pub fn ProposerMachine.votes_with(self, reply: Reply<History>) -> List<Bool> {
  var votes = copy @running.votes
  if reply.acceptor < votes.size { votes[reply.acceptor] = true }
  votes
}

spec fn is_promise_to(machine: ProposerMachine, reply: Reply<History>) -> Bool {
  reply.answer.is_promise()
    and reply.setup == machine.running.setup
    and reply.ballot == machine.running.ballot
    and reply.acceptor < machine.running.votes.size
}

// The ways in which a reply can leave a read that was asking what the acceptors hold.
spec fn asks_on(
  before: ProposerMachine,
  reply: Reply<History>,
  next: Next<History>?,
  after: ProposerMachine,
) -> Bool {
  quorums = before.running.target.quorums
  is_answer = reply.answer.is_holding()
    and reply.setup == before.running.setup
    and reply.ballot == before.running.ballot
    and reply.acceptor < before.running.votes.size
  after.running.target == before.running.target
    and after.running.setup == before.running.setup
    and after.running.goal() is none
    and after.running.cargo is none
    and after.running.attempts.is_empty()
    and match next {
      none | some(:wait | :outbid) => if is_answer {
        after.running.phase is :querying(latest, holders)
          and identical(latest, before.running.latest_held(reply))
          and (every id: AcceptorId { holders.has(id) == before.running.is_holder(reply, id) })
          and after.running.votes == before.votes_with(reply)
      } else {
        identical(after.running.phase, before.running.phase)
          and after.running.votes == before.running.votes
      }
      some(:send(request)) => request.ask is :prepare(ballot)
        and ballot == before.running.ballot
        and after.running.phase is :preparing(none)
        and not after.running.votes.has(true)
      some(:done(:committed(commit))) => is_answer
        and after.running.phase is :idle
        and before.running.latest_held(reply) is some(Entry { proposal, next: none })
        and commit.before == proposal.value
        and commit.after == proposal.value
        and quorums.is_prepare_quorum(before.votes_with(reply))
        and quorums.is_accept_quorum(before.running.holders_with(reply))
      some(:moved(_) | :done(_)) => false
    }
}

// The ways in which a reply can leave a proposer that was neither asking nor preparing.
spec fn stays_or_goes_on(before: ProposerMachine, after: ProposerMachine) -> Bool {
  match after.running.phase {
    :idle | :paused => true
    :querying(_, _) => false
    :preparing(latest) => before.running.phase is :leaving(_, _)
      and latest is none
      and after.running.cargo is not none
      and after.running.target.number > before.running.target.number
    :accepting(_) | :leaving(_, _) | :arriving => identical(
      after.running.phase, before.running.phase,
    ) and after.running.target == before.running.target
  }
}

// The next three are the ways in which a reply can leave a proposer that was in a prepare round.
spec fn goes_on_preparing(
  before: ProposerMachine,
  reply: Reply<History>,
  after: ProposerMachine,
) -> Bool {
  after.running.target == before.running.target
    and after.running.setup == before.running.setup
    and identical(after.running.attempts, before.running.attempts)
    and if is_promise_to(before, reply) {
      after.running.phase is :preparing(latest)
        and identical(latest, before.latest_with(reply))
        and after.running.votes == before.votes_with(reply)
    } else {
      identical(after.running.phase, before.running.phase)
        and after.running.votes == before.running.votes
    }
}

spec fn prepares_again(
  before: ProposerMachine,
  reply: Reply<History>,
  request: Request<History>,
  after: ProposerMachine,
) -> Bool {
  request.ask is :prepare(ballot)
    and ballot == before.running.ballot
    and is_promise_to(before, reply)
    and before.running.goal() == before.running.target
    and before.running.target.quorums.is_prepare_quorum(before.votes_with(reply))
    and before.running.target.quorums.is_accept_quorum(before.votes_with(reply))
    and after.running.phase is :preparing(none)
    and not after.running.votes.has(true)
    and identical(after.running.attempts, before.running.attempts)
}

pub spec fn proposes(
  before: ProposerMachine,
  reply: Reply<History>,
  proposal: Proposal<History>,
  next: Membership?,
  after: ProposerMachine,
) -> Bool {
  start = before.start_with(reply)
  is_promise_to(before, reply)
    and before.running.target.quorums.is_prepare_quorum(before.votes_with(reply))
    and after.running.target == before.running.target
    and after.running.setup == before.running.setup
    and not after.running.votes.has(true)
    and proposal.ballot == before.running.ballot
    and (start is not none or before.running.setup == before.first)
    and (if before.latest_with(reply)?.next is some(found) {
      next == found.value
    } else {
      next is none or next == before.running.goal()
    })
    and (if next is some(found) { found.number == before.running.setup.number + 1 } else { true })
    and match after.running.phase {
      :accepting(commit) => next is none and applies(before, start, proposal, commit, after)
      :leaving(kept, found) =>
        identical(kept, proposal) and next == found and repeats(before, start, proposal, after)
      :arriving => repeats(before, start, proposal, after)
      :idle | :paused | :querying(_, _) | :preparing(_) => false
    }
}

// Whether a proposal is the one that the proposer started from, under a new ballot.
spec fn repeats(
  before: ProposerMachine,
  start: Proposal<History>?,
  proposal: Proposal<History>,
  after: ProposerMachine,
) -> Bool {
  identical(after.running.attempts, before.running.attempts)
    and if start is some(found) {
      proposal.value == found.value and identical(proposal.lineage, found.lineage)
    } else {
      proposal.value.is_empty() and proposal.lineage.is_empty()
    }
}

// Whether it has the proposer's change, which is only computed if the lineage doesn't show it.
spec fn applies(
  before: ProposerMachine,
  start: Proposal<History>?,
  proposal: Proposal<History>,
  commit: Commit<History>,
  after: ProposerMachine,
) -> Bool {
  Ballot { round, proposer: id } = before.running.ballot
  if start?.lineage.get(id) is some(earlier)
      and before.running.attempts.get(earlier) is some(known) {
    return commit == known and repeats(before, start, proposal, after)
  }

  (if start is some(found) { commit.before == found.value } else { commit.before.is_empty() })
    and is_result(before.change, before.kind, commit)
    and proposal.value == commit.after
    and (every other: Int {
      proposal.lineage.get(other)
        == if other == id { some(round) } else { start?.lineage.get(other) }
    })
    and every other: Round {
      after.running.attempts.get(other)
        == if other == round { some(commit) } else { before.running.attempts.get(other) }
    }
}

spec fn is_result(change: Int, kind: Kind, commit: Commit<History>) -> Bool {
  if kind.alters(commit.before) {
    commit.after == commit.before + [change]
  } else {
    commit.after == commit.before
  }
}

// Whether a change of this number and kind computes this commit, from a value that it isn't in yet.
pub spec fn computes(change: Int, kind: Kind, commit: Commit<History>) -> Bool {
  not commit.before.has(change) and is_result(change, kind, commit)
}

// A membership 1 with other settings would be a second register with the same name.
pub fn fits(membership: Membership, first: Setup) -> Bool {
  membership.number > 1 or Setup.in_membership(first.name, membership) == first
}

// Whether a proposer only turns to another membership for a move, and then to the next one.
spec fn is_on_course(proposer: Proposer<History>) -> Bool {
  home = proposer.membership
  target = proposer.target
  (target == home or target.number == home.number + 1)
    and (proposer.is_busy()
      or (target == home
        and proposer.goal() is none
        and proposer.cargo is none
        and proposer.attempts.is_empty()))
    and (if proposer.goal() is some(goal) {
      goal.number > 1
        and home.number <= target.number <= goal.number <= home.number + 1
        and proposer.attempts.is_empty()
        and (if proposer.cargo is none {
          target == home or target == goal
        } else {
          target.number == goal.number
        })
        and (proposer.phase is not :arriving or target.number == goal.number)
    } else {
      target == home or proposer.cargo is not none
    })
    and match proposer.phase {
      :leaving(_, next) => target == home
        and next.number == home.number + 1
        and (if proposer.goal() is some(goal) { goal.number == next.number } else { true })
      :accepting(_) => target == home
      :preparing(some(Entry { next: some(next), .. })) => next.number == target.number + 1
      :querying(_, _) =>
        proposer.task is some(:read) and proposer.cargo is none and proposer.attempts.is_empty()
      :idle | :paused | :preparing(_) | :arriving => true
    }
}

spec fn is_same_state(a: Acceptor<History>, b: Acceptor<History>) -> Bool {
  a.id == b.id
    and a.setup == b.setup
    and a.promised == b.promised
    and identical(a.accepted, b.accepted)
    and a.next == b.next
}

// Whether `later` is the same acceptor, and has forgotten nothing.
spec fn follows(later: Acceptor<History>, earlier: Acceptor<History>) -> Bool {
  later.id == earlier.id
    and later.setup == earlier.setup
    and reaches(later.promised, earlier.promised)
    and reaches(ballot_of(later.accepted), ballot_of(earlier.accepted))
}

// Whether a ballot is at least as high as another, where none is the lowest.
pub spec fn reaches(high: Ballot?, low: Ballot?) -> Bool {
  if low is some(lower) { high is some(higher) and higher >= lower } else { true }
}

pub spec fn ballot_of(proposal: Proposal<History>?) -> Ballot? { proposal?.ballot }

pub spec fn reported_ballot(reply: Reply<History>) -> Ballot? {
  match reply.answer {
    :promised(reported) | :holds(reported) => ballot_of(reported)
    :promised_move(proposal, _) | :holds_move(proposal, _) => proposal.ballot
    :accepted | :refused(_) => none
  }
}

// The ballot that a reply shows its acceptor to have accepted and saved.
pub spec fn voted_ballot(reply: Reply<History>) -> Ballot? {
  match reply.answer {
    :accepted => reply.ballot
    :holds(_) | :holds_move(_, _) => reported_ballot(reply)
    :promised(_) | :promised_move(_, _) | :refused(_) => none
  }
}
