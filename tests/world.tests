// The machines that tests run on, and the ways to carry their messages. The value is a text.
//
// A user's requests wait in its outbox. `step` delivers one, `flush` delivers them all, and
// `finish` also retries. A test can instead take a request by hand to the acceptors that it picks,
// by `exchange`.

import random
import register {
  Acceptor, AcceptorId, Commit, Membership, Next, Outcome, Proposer, Quorums, Reply, Request, Round,
  Setup,
}
import ./helpers { DiskFull, first, three }

// The acceptors that are running, of any membership, and how often they've saved.
pub data World {
  acceptors: List<Acceptor<Text>> = [],
  saves: Int = 0,
  // No request reaches the acceptors with these ids.
  down: List<AcceptorId> = [],
  // Every save of the acceptors with these ids fails.
  full_disks: List<AcceptorId> = [],
}

// What a user's change does to the value.
pub type Change =
  | add(Text)
  // A compare-and-set, which adds the second text if the value is the first.
  | add_if(Text, Text)
  // Adds 1 to a number, which keeps the value short through thousands of changes.
  | count

fn Change.apply(self, value: Str) -> Text {
  match self {
    :add(text) => value + text
    :add_if(expected, text) => if value == expected { value + text } else { "{value}" }
    :count => {
      number = value.to_int() else panic("it should start from a number")
      "{number + 1}"
    }
  }
}

// A proposer, what it has saved, and the requests that it has sent and that haven't arrived.
pub data User {
  id: Int,
  proposer: Proposer<Text>,
  round: Round = 0,
  change: Change = :add(""),
  // How often its change has been computed.
  computed: Int = 0,
  // Each membership that it has been told of during a change.
  told: List<Membership> = [],
  outbox: Deque<(AcceptorId, Request<Text>)> = Deque(),
}

// A move between majorities of three is five requests to three acceptors. It prepares in the new
// membership, prepares and proposes in the old one, and prepares and proposes in the new one. These
// say how many steps it takes to get to each point, if every acceptor is up.
pub const steps_to_send_proposal = 5
pub const steps_to_one_old_acceptance = 7
pub const steps_to_all_old_acceptances = 9
pub const steps_to_commit = 14
pub const steps_to_all_new_acceptances = 15

pub fn setup_of(membership: Membership) -> Setup { Setup.in_membership("config", membership) }

pub fn committed(before: Str, after: Str) -> Outcome<Text> { :committed(Commit { before, after }) }

// Proposer 1 has committed "A", which every acceptor has accepted, and proposer 2 has done nothing.
// Saves are counted from here.
pub fn start_settled(quorums: Quorums = three) -> (World, User, User) {
  membership = Membership.first(quorums)
  var world = World([membership]), one = User(1, membership)
  one.begin("A")
  expect one.flush(edit world) == committed("", "A")
  world.saves = 0
  (world, one, User(2, membership))
}

pub fn World.new(memberships: [Membership] = [first], name: Str = "config") -> World {
  var world = World {}
  for membership in memberships { world.make(membership, name) }
  world
}

pub fn World.make(edit self, membership: Membership, name: Str = "config") {
  for id in 0..membership.quorums.acceptor_count {
    @acceptors.push(Acceptor.in_membership(id, name, membership))
  }
}

pub fn World.erase(edit self, membership: Membership, ids: [AcceptorId] = [0, 1, 2]) {
  @acceptors.retain(found => not (found.setup == setup_of(membership) and ids.has(found.id)))
}

// Offers a request to each acceptor with this id, so it's for them to refuse a stranger's. A
// request that fails gets no reply.
pub fn World.try_ask(edit self, id: AcceptorId, request: Request<Text>) -> Reply<Text>? {
  if @down.has(id) { return none }
  for edit acceptor in @acceptors {
    if acceptor.id != id { continue }
    return acceptor.handle(request, _ => {
      if @full_disks.has(id) { fail DiskFull {} }
      @saves += 1
    }) catch _ {
      continue
    }
  }

  none
}

pub fn World.ask(edit self, id: AcceptorId, request: Request<Text>) -> ignorable Reply<Text> {
  @try_ask(id, request) else panic("that acceptor should have replied")
}

pub fn User.new(
  id: Int,
  membership: Membership = first,
  round: Round = 0,
  initial: Str = "",
  name: Str = "config",
) -> User {
  proposer = Proposer<Text>.in_membership(id, name, membership, initial, round)
  User { id, proposer, round }
}

pub fn User.send(edit self, take request: Request<Text>) -> ignorable Request<Text> {
  for id in 0..request.setup.settings.acceptor_count { @outbox.push_back((id, request)) }
  request
}

// The next five send a request, and return it too.
pub fn User.begin(edit self, text: Str) -> ignorable Request<Text> { @begin_change(:add(text)) }

pub fn User.begin_change(edit self, change: Change) -> ignorable Request<Text> {
  @change = change
  @send(@proposer.begin(round => @round = round))
}

pub fn User.begin_move(edit self, next: Membership) -> ignorable Request<Text> {
  @send(@proposer.begin_move(next, round => @round = round))
}

pub fn User.begin_read(edit self) -> ignorable Request<Text> {
  @send(@proposer.begin_read(round => @round = round))
}

pub fn User.retry(edit self) -> ignorable Request<Text> {
  @send(@proposer.retry(round => @round = round))
}

// Gives its proposer a reply, and returns what that says to do.
pub fn User.hear(edit self, reply: Reply<Text>) -> Next<Text> {
  @proposer.receive(reply, value => {
    @computed += 1
    @change.apply(value)
  })
}

// The same, but it also does it, except that it doesn't retry when it's outbid.
pub fn User.receive(edit self, reply: Reply<Text>) -> Outcome<Text>? {
  match @hear(reply) {
    :wait | :outbid => {}
    :send(request) => @send(request)
    :moved(membership) => {
      @told.push(membership)
      @retry()
    }
    :done(outcome) => return outcome
  }

  none
}

pub fn User.take_any(edit self, edit rng: random.Rng) -> (AcceptorId, Request<Text>)? {
  if @outbox.is_empty() { return none }
  for _ in 0..rng.below(@outbox.size) { @outbox.push_back(try @outbox.pop_front()) }
  @outbox.pop_front()
}

// Delivers one request and its reply, or retries if there are none.
pub fn User.step(edit self, edit world: World) -> Outcome<Text>? {
  some((id, request)) = @outbox.pop_front() else {
    @retry()
    return none
  }

  @receive(try world.try_ask(id, request))
}

// The next four expect that the change doesn't end meanwhile.
pub fn User.take_steps(edit self, edit world: World, count: Int) {
  for _ in 0..count { expect @step(edit world) is none }
}

// Delivers the requests that have been sent so far, and none that follow from them.
pub fn User.deliver_sent(edit self, edit world: World) { @take_steps(edit world, @outbox.size) }

pub fn User.step_until_sent_to(edit self, edit world: World, membership: Membership) {
  while not @outbox.any(((_, request)) => request.setup == setup_of(membership)) {
    expect @step(edit world) is none
  }
}

// Goes on until it has sent a change's or a move's proposal. Just these acceptors get that, and
// their replies are lost.
pub fn User.propose_to(edit self, edit world: World, ids: [AcceptorId]) {
  while not @is_proposal_next() { expect @step(edit world) is none }
  for id in ids { expect world.ask(id, @outbox[0].1).answer == :accepted }
  @outbox.clear()
}

// The last change's proposal may still be on its way, and that doesn't count.
fn User.is_proposal_next(self) -> Bool {
  @outbox.first() is some((_, request))
    and request.ask is :accept(proposal) | :accept_move(proposal, _)
    and proposal.ballot.round == @round
}

// Delivers every request that has been sent, and any that follow, with no retry but after a move.
pub fn User.flush(edit self, edit world: World) -> Outcome<Text>? {
  var ending: Outcome<Text>? = none
  while not @outbox.is_empty() {
    if @step(edit world) is some(outcome) { ending = outcome }
  }

  ending
}

// Goes on until the end, or for long enough to show that none is coming, and then gives up.
pub fn User.finish(edit self, edit world: World) -> Outcome<Text> {
  for _ in 0..200 {
    if @step(edit world) is some(outcome) { return outcome }
  }

  @outbox.clear()
  @proposer.give_up()
}

pub fn User.add(edit self, edit world: World, text: Str) -> Outcome<Text> {
  @begin(text)
  @finish(edit world)
}

pub fn User.move(edit self, edit world: World, next: Membership) -> Outcome<Text> {
  @begin_move(next)
  @finish(edit world)
}

// Gives a request to these acceptors and their replies to the proposer, and returns what it says to
// do after the last. It has to say to wait after the others.
pub fn User.exchange(
  edit self,
  edit world: World,
  request: Request<Text>,
  ids: [AcceptorId],
) -> Next<Text> {
  var next: Next<Text> = :wait
  for id in ids {
    expect next == :wait
    next = @hear(world.ask(id, request))
  }

  next
}

// Runs a prepare round in that way, and returns the accept request.
pub fn User.prepare(
  edit self,
  edit world: World,
  request: Request<Text>,
  ids: [AcceptorId],
) -> Request<Text> {
  :send(accept) = @exchange(edit world, request, ids) else panic("it should have a quorum")
  accept
}

// Runs an accept round in that way, and returns the outcome.
pub fn User.accept(
  edit self,
  edit world: World,
  request: Request<Text>,
  ids: [AcceptorId],
) -> Outcome<Text> {
  :done(outcome) = @exchange(edit world, request, ids) else panic("it should have a quorum")
  outcome
}

pub fn User.run_rounds(
  edit self,
  edit world: World,
  request: Request<Text>,
  ids: [AcceptorId],
) -> Outcome<Text> {
  accept = @prepare(edit world, request, ids)
  @accept(edit world, accept, ids)
}
