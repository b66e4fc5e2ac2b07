// A register moves to new acceptors. Its value is a text, and each change adds to it.

import register {
  Acceptor, AcceptorId, Ballot, Commit, Membership, Mismatch, Outcome, Proposer, ProposerError,
  Quorums, Reply, Request, Round, Setup,
}
import ./helpers { first, request_of, second, three }

data DiskFull {}

// The acceptors that are running, of any membership.
type World { acceptors: List<Acceptor<Text>> = [] }

// A proposer, what it has saved, and the requests that it has sent and that haven't arrived.
type User {
  id: Int,
  proposer: Proposer<Text>,
  round: Round = 0,
  text: Text = "",
  // How often its change has been computed.
  computed: Int = 0,
  // Each membership that it has been told of during a change.
  told: List<Membership> = [],
  outbox: Deque<(AcceptorId, Request<Text>)> = Deque(),
}

fn setup_of(membership: Membership) -> Setup { Setup.in_membership("config", membership) }

fn committed(before: Str, after: Str) -> Outcome<Text> { :committed(Commit { before, after }) }

fn World.make(edit self, membership: Membership) {
  for id in 0..membership.quorums.acceptor_count {
    @acceptors.push(Acceptor.in_membership(id, "config", membership))
  }
}

fn World.erase(edit self, membership: Membership, ids: [AcceptorId] = [0, 1, 2]) {
  @acceptors.retain(found => not (found.setup == setup_of(membership) and ids.has(found.id)))
}

fn World.ask(edit self, id: AcceptorId, request: Request<Text>) -> Reply<Text>? {
  edit acceptor =
    try @acceptors.first_where(found => found.id == id and found.setup == request.setup)
  acceptor.handle(request, _ => {})
}

fn User.new(id: Int, membership: Membership = first, round: Round = 0) -> User {
  User { id, proposer: Proposer.in_membership(id, "config", membership, "", round), round }
}

fn User.send(edit self, request: Request<Text>) {
  for id in 0..request.setup.settings.acceptor_count { @outbox.push_back((id, request)) }
}

fn User.begin(edit self, text: Str) {
  @text = text
  @send(@proposer.begin(round => @round = round))
}

fn User.begin_move(edit self, next: Membership) {
  @send(@proposer.begin_move(next, round => @round = round))
}

fn User.retry(edit self) { @send(@proposer.retry(round => @round = round)) }

fn User.receive(edit self, reply: Reply<Text>) -> Outcome<Text>? {
  next = @proposer.receive(reply, value => {
    @computed += 1
    value + @text
  })

  match next {
    :wait | :outbid => {}
    :send(request) => @send(request)
    :moved(membership) => {
      @told.push(membership)
      @retry()
    }
    :done(outcome) => return outcome
  }

  none
}

// Delivers one request and its reply, or retries if there are none.
fn User.step(edit self, edit world: World) -> Outcome<Text>? {
  some((id, request)) = @outbox.pop_front() else {
    @retry()
    return none
  }

  @receive(try world.ask(id, request))
}

// Goes on until the end, or for long enough to show that none is coming, and then gives up.
fn User.finish(edit self, edit world: World) -> Outcome<Text> {
  for _ in 0..200 {
    if @step(edit world) is some(outcome) { return outcome }
  }

  @outbox.clear()
  @proposer.give_up()
}

fn User.add(edit self, edit world: World, text: Str) -> Outcome<Text> {
  @begin(text)
  @finish(edit world)
}

fn User.move(edit self, edit world: World, next: Membership) -> Outcome<Text> {
  @begin_move(next)
  @finish(edit world)
}

// Proposer 1 has committed "A" in membership 1, and membership 2's acceptors have been made.
fn start() -> (World, User) {
  var world = World {}, user = User(1)
  world.make(first)
  world.make(second)
  expect user.add(edit world, "A") == committed("", "A")
  user.outbox.clear()
  (world, user)
}

test "nothing commits where no move has brought the register" {
  var (world, one) = start()
  request = request_of<Text>(:prepare(Ballot { round: 9, proposer: 3 }))
  for edit acceptor in world.acceptors[3..] {
    expect acceptor.handle(request, _ => panic("it saved")) fails Mismatch.other_membership(1)
  }

  var two = User(2, each(first, second))
  two.begin("B")
  two.proposer.use_membership(second)
  two.outbox.retain(((_, sent)) => sent.setup.number == 2)
  expect two.finish(edit world) == :unapplied and two.computed == 0
  expect one.add(edit world, "") == committed("A", "A")
}

test "a proposer that was handed a membership too soon can be handed its old one back" {
  var (world, one) = start()
  one.begin("B")
  one.proposer.use_membership(second)
  for _ in 0..20 { expect one.step(edit world) is none }
  one.proposer.use_membership(first)
  expect one.finish(edit world) == committed("A", "AB")
}

test "handing a proposer the membership that it's on doesn't disturb its round" {
  var (world, one) = start()
  one.begin("B")
  round = one.round
  for _ in 0..4 { expect one.step(edit world) is none }
  one.proposer.use_membership(first)
  expect one.finish(edit world) == committed("A", "AB") and one.round == round
}

test "a reply only counts in its own membership" {
  var (world, one) = start()
  one.begin("B")
  (_, request) = one.outbox[0]
  other = each(second, first.next(three, ""), first.next(Quorums.majority(5), ""))
  for id in 0..3 {
    reply = world.ask(id, request) else panic("it's running")
    expect one.proposer.receive(Reply { ..reply, setup: setup_of(other) }, _ => panic("it changed"))
      == :wait
  }

  expect one.proposer.give_up() == :unapplied
}

test "a move replaces a lost acceptor, and then needs none of the old ones" {
  var (world, one) = start()
  world.erase(first, [0])
  expect one.move(edit world, second) == :move_committed(second)
  expect one.proposer.membership == second and one.computed == 1
  world.erase(first)
  world.erase(second, [2])
  expect one.add(edit world, "B") == committed("A", "AB")
}

test "a proposer that's two moves behind is told of each, and goes on with its change" {
  var (world, one) = start()
  five = first.next(Quorums.majority(5), "five")
  grid = five.next(Quorums.of_groups(4, [[0, 1], [2, 3]], [[0, 2], [1, 3]]), "grid")
  for next in [five, grid] {
    world.make(next)
    expect one.move(edit world, next) == :move_committed(next)
  }

  var two = User(2)
  expect two.add(edit world, "B") == committed("A", "AB")
  expect two.told == [five, grid] and grid.number == 3 and two.computed == 1
}

test "a change that the move took along isn't applied again" {
  var (world, one) = start(), two = User(2)
  two.begin("B")
  while not (two.outbox.first() is some((_, request)) and request.ask is :accept(_)) {
    expect two.step(edit world) is none
  }

  (_, accept) = two.outbox[0]
  for id in 0..2 { expect world.ask(id, accept)?.answer == :accepted }
  two.outbox.clear()

  expect one.move(edit world, second) == :move_committed(second)
  if each(false, true) {
    world.erase(first)
    two.proposer.use_membership(second)
  }

  expect two.finish(edit world) == committed("A", "AB") and two.computed == 1
  expect one.add(edit world, "") == committed("AB", "AB")
}

test "a move whose new acceptors don't answer is unapplied, and strands nothing" {
  var (world, one) = start(), two = User(2)
  world.erase(second, [1, 2])
  expect one.move(edit world, second) == :unapplied
  world.erase(second)
  expect two.add(edit world, "B") == committed("A", "AB") and two.proposer.membership == first
  expect one.add(edit world, "") == committed("AB", "AB") and one.proposer.membership == first
}

test "a move waits for both of the new quorums, and for no more" {
  grid = Quorums.of_groups(4, [[0, 1], [2, 3]], [[0, 2], [1, 3]])
  (quorums, down, is_enough): (Quorums, List<AcceptorId>, Bool) = each(
    (Quorums.of_sizes(3, prepare: 1, accept: 3), [2], false),
    (Quorums.of_sizes(3, prepare: 3, accept: 1), [2], false),
    (grid, [2, 3], false),
    (grid, [1, 3], false),
    (grid, [3], true),
  )

  var (world, one) = start()
  next = first.next(quorums, "")
  world.make(next)
  world.erase(next, down)
  expect one.move(edit world, next) == if is_enough { :move_committed(next) } else { :unapplied }
  expect one.add(edit world, "B") == committed("A", "AB")
}

test "a register that was never changed moves with its initial value" {
  var world = World {}, one = User(1)
  world.make(first)
  world.make(second)
  one.proposer = Proposer.new(1, "config", three, "initial", 0)
  expect one.move(edit world, second) == :move_committed(second)
  var two = User(2, second)
  expect two.add(edit world, "") == committed("initial", "initial")
}

test "a move that doesn't go to the next membership is refused, and so is one during a change" {
  var (_, one) = start()
  for next in [first, second.next(three, "")] {
    expect one.proposer.begin_move(next, _ => panic("it saved")) fails ProposerError.not_next
  }

  expect one.proposer.begin_move(second, _ => fail DiskFull {}) fails DiskFull {}
  expect one.proposer.begin(_ => {}).setup == setup_of(first)
  expect one.proposer.begin_move(second, _ => panic("it saved")) fails ProposerError.busy
}
