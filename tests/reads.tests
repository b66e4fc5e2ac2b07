// Plain reads. The value is a text, and each change adds to it.

import register { Mismatch, Outcome, Proposer, ProposerError, Quorums, Membership }
import ./helpers { first, second, three }
import ./world { User, World, committed }

data DiskFull {}

// Proposer 1 has committed "A", which every acceptor has accepted. Saves are counted from here.
fn start(quorums: Quorums = three) -> (World, User, User) {
  membership = Membership.first(quorums)
  var world = World {}, one = User(1, membership)
  world.make(membership)
  expect one.add(edit world, "A") == committed("", "A")
  _ = one.flush(edit world)
  world.saves = 0
  (world, one, User(2, membership))
}

// Delivers every request that has been sent, and any that follow, with no retry but after a move.
fn User.flush(edit self, edit world: World) -> Outcome<Text>? {
  var ending: Outcome<Text>? = none
  while not @outbox.is_empty() {
    if @step(edit world) is some(outcome) { ending = outcome }
  }

  ending
}

// Reads with as many retries as it takes.
fn User.read(edit self, edit world: World) -> Outcome<Text> {
  computed = @computed
  @begin_read()
  outcome = @finish(edit world)
  expect @flush(edit world) is none and @computed == computed
  outcome
}

// Expects a read to give this value after one request to each acceptor, and with no save by any.
fn User.expect_quick_read(edit self, edit world: World, value: Str) {
  (saves, computed) = (world.saves, @computed)
  @begin_read()
  var ending: Outcome<Text>? = none
  for _ in 0..@proposer.membership.quorums.acceptor_count {
    if @step(edit world) is some(outcome) { ending = outcome }
  }

  expect ending == committed(value, value) and @outbox.is_empty()
  expect world.saves == saves and @computed == computed
}

test "each of 100 reads takes one request to each acceptor, and none of them saves" {
  var (world, _, two) = start()
  for _ in 0..100 { two.expect_quick_read(edit world, "A") }
}

test "a read ends with one acceptor down, but not with two, even if an answer is repeated" {
  var (world, _, two) = start()
  world.erase(first, [2])
  two.expect_quick_read(edit world, "A")

  world.erase(first, [1])
  two.begin_read()
  two.outbox.push_back(two.outbox[0])
  expect two.flush(edit world) is none
  expect two.proposer.give_up() == :unapplied and world.saves == 0
}

test "reads don't outbid a change that's between its rounds" {
  var (world, one, two) = start()
  one.begin("B")
  for _ in 0..3 { expect one.step(edit world) is none }
  for _ in 0..3 { two.expect_quick_read(edit world, "A") }
  expect one.flush(edit world) == committed("A", "AB")
  two.expect_quick_read(edit world, "AB")
}

test "a read waits for both quorums, and for no more" {
  grid = Quorums.of_groups(4, prepare: [[0, 1], [2, 3]], accept: [[0, 2], [1, 3]])
  (quorums, down, is_enough): (Quorums, List<Size>, Bool) = each(
    (grid, [3], true),
    (grid, [2, 3], false),
    (grid, [1, 3], false),
    (Quorums.of_sizes(3, prepare: 1, accept: 3), [2], false),
    (Quorums.of_sizes(3, prepare: 3, accept: 1), [2], false),
  )

  var (world, _, two) = start(quorums)
  world.erase(two.proposer.membership, down)
  if is_enough {
    two.expect_quick_read(edit world, "A")
  } else {
    expect two.read(edit world) == :unapplied and world.saves == 0
  }
}

test "a read follows a move, and the next takes one round trip" {
  var (world, one, two) = start()
  world.make(second)
  expect one.move(edit world, second) == :move_committed(second)
  _ = one.flush(edit world)
  expect one.add(edit world, "B") == committed("A", "AB")
  _ = one.flush(edit world)

  expect two.read(edit world) == committed("AB", "AB") and two.told == [second]
  two.expect_quick_read(edit world, "AB")
}

test "another register's read is refused by each acceptor" {
  var (world, _, _) = start(), stranger = Proposer.new(2, "flags", three, "", saved_round: 0)
  query = stranger.begin_read(_ => {})
  for edit acceptor in world.acceptors {
    expect acceptor.handle(query, _ => panic("it saved")) fails Mismatch.other_name("flags")
  }
}

test "a read is the proposer's one change" {
  var (world, one, two) = start()
  one.begin("B")
  expect one.proposer.begin_read(_ => panic("it saved")) fails ProposerError.busy
  expect one.flush(edit world) == committed("A", "AB")

  expect two.proposer.begin_read(_ => fail DiskFull {}) fails DiskFull {}
  two.begin_read()
  expect two.proposer.begin(_ => panic("it saved")) fails ProposerError.busy
  expect two.proposer.begin_move(second, _ => panic("it saved")) fails ProposerError.busy
  expect two.proposer.begin_read(_ => panic("it saved")) fails ProposerError.busy
  if each(false, true) {
    expect two.flush(edit world) == committed("AB", "AB")
  } else {
    expect two.proposer.give_up() == :unapplied
  }

  expect two.add(edit world, "C") == committed("AB", "ABC")
}
