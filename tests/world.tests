// Machines for the tests of moves and reads. The value is a text, and each change adds to it.

import random
import register {
  Acceptor, AcceptorId, Commit, Membership, Outcome, Proposer, Reply, Request, Round, Setup,
}
import ./helpers { first }

// The acceptors that are running, of any membership, and how often they've saved.
pub data World { acceptors: List<Acceptor<Text>> = [], saves: Int = 0 }

// A proposer, what it has saved, and the requests that it has sent and that haven't arrived.
pub data User {
  id: Int,
  proposer: Proposer<Text>,
  round: Round = 0,
  text: Text = "",
  // How often its change has been computed.
  computed: Int = 0,
  // Each membership that it has been told of during a change.
  told: List<Membership> = [],
  outbox: Deque<(AcceptorId, Request<Text>)> = Deque(),
}

pub fn setup_of(membership: Membership) -> Setup { Setup.in_membership("config", membership) }

pub fn committed(before: Str, after: Str) -> Outcome<Text> { :committed(Commit { before, after }) }

pub fn World.make(edit self, membership: Membership) {
  for id in 0..membership.quorums.acceptor_count {
    @acceptors.push(Acceptor.in_membership(id, "config", membership))
  }
}

pub fn World.erase(edit self, membership: Membership, ids: [AcceptorId] = [0, 1, 2]) {
  @acceptors.retain(found => not (found.setup == setup_of(membership) and ids.has(found.id)))
}

pub fn World.ask(edit self, id: AcceptorId, request: Request<Text>) -> Reply<Text>? {
  edit acceptor =
    try @acceptors.first_where(found => found.id == id and found.setup == request.setup)
  acceptor.handle(request, _ => @saves += 1)
}

pub fn User.new(id: Int, membership: Membership = first, round: Round = 0) -> User {
  User { id, proposer: Proposer.in_membership(id, "config", membership, "", round), round }
}

pub fn User.send(edit self, request: Request<Text>) {
  for id in 0..request.setup.settings.acceptor_count { @outbox.push_back((id, request)) }
}

pub fn User.begin(edit self, text: Str) {
  @text = text
  @send(@proposer.begin(round => @round = round))
}

pub fn User.begin_move(edit self, next: Membership) {
  @send(@proposer.begin_move(next, round => @round = round))
}

pub fn User.begin_read(edit self) { @send(@proposer.begin_read(round => @round = round)) }

pub fn User.retry(edit self) { @send(@proposer.retry(round => @round = round)) }

pub fn User.receive(edit self, reply: Reply<Text>) -> Outcome<Text>? {
  next = @proposer.receive(reply, value => {
    @computed += 1
    value + @text
  })

  match next {
    :wait | :outbid => {}
    :send(request) => @send(request)
    :moved(membership) => {
      @told.push(membership)
      @retry()
    }
    :done(outcome) => return outcome
  }

  none
}

pub fn User.take_any(edit self, edit rng: random.Rng) -> (AcceptorId, Request<Text>)? {
  if @outbox.is_empty() { return none }
  for _ in 0..rng.below(@outbox.size) { @outbox.push_back(try @outbox.pop_front()) }
  @outbox.pop_front()
}

// Delivers one request and its reply, or retries if there are none.
pub fn User.step(edit self, edit world: World) -> Outcome<Text>? {
  some((id, request)) = @outbox.pop_front() else {
    @retry()
    return none
  }

  @receive(try world.ask(id, request))
}

// Goes on until the end, or for long enough to show that none is coming, and then gives up.
pub fn User.finish(edit self, edit world: World) -> Outcome<Text> {
  for _ in 0..200 {
    if @step(edit world) is some(outcome) { return outcome }
  }

  @outbox.clear()
  @proposer.give_up()
}

pub fn User.add(edit self, edit world: World, text: Str) -> Outcome<Text> {
  @begin(text)
  @finish(edit world)
}

pub fn User.move(edit self, edit world: World, next: Membership) -> Outcome<Text> {
  @begin_move(next)
  @finish(edit world)
}
