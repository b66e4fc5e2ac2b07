// Plain reads. The value is a text, and each change adds to it.

import register { AcceptorId, Ballot, Mismatch, Outcome, Proposer, ProposerError, Quorums }
import register/storage
import ./helpers { DiskFull, first, grid, request_of, second, three }
import ./world {
  User, World, committed, start_settled, steps_to_all_new_acceptances, steps_to_all_old_acceptances,
}

// Reads with as many retries as it takes.
fn User.read(edit self, edit world: World) -> Outcome<Text> {
  computed = @computed
  @begin_read()
  outcome = @finish(edit world)
  expect @flush(edit world) is none and @computed == computed
  outcome
}

// Expects a read to give this value after one request to each acceptor, and with no save by any.
fn User.expect_quick_read(edit self, edit world: World, value: Str) {
  (saves, computed) = (world.saves, @computed)
  @begin_read()
  var ending: Outcome<Text>? = none
  for _ in 0..@proposer.membership.quorums.acceptor_count {
    if @step(edit world) is some(outcome) { ending = outcome }
  }

  expect ending == committed(value, value) and @outbox.is_empty()
  expect world.saves == saves and @computed == computed
}

// Begins a change, whose proposal only reaches these acceptors.
fn User.add_partly(edit self, edit world: World, text: Str, ids: [AcceptorId]) {
  @begin(text)
  @propose_to(edit world, ids)
}

test "each of 100 reads takes one request to each acceptor, and none of them saves" {
  var (world, _, two) = start_settled()
  for _ in 0..100 { two.expect_quick_read(edit world, "A") }
}

test "a read ends with one acceptor down, but not with two, even if an answer is repeated" {
  var (world, _, two) = start_settled()
  world.erase(first, [2])
  two.expect_quick_read(edit world, "A")

  world.erase(first, [1])
  two.begin_read()
  two.outbox.push_back(two.outbox[0])
  expect two.flush(edit world) is none
  expect two.proposer.give_up() == :unapplied and world.saves == 0
}

test "reads don't outbid a change that's between its rounds" {
  var (world, one, two) = start_settled()
  one.begin("B")
  one.deliver_sent(edit world)
  for _ in 0..3 { two.expect_quick_read(edit world, "A") }
  expect one.flush(edit world) == committed("A", "AB")
  two.expect_quick_read(edit world, "AB")
}

test "a read waits for both quorums, and for no more" {
  (quorums, down, is_enough): (Quorums, List<Size>, Bool) = each(
    (grid, [3], true),
    (grid, [2, 3], false),
    (grid, [1, 3], false),
    (Quorums.of_sizes(3, prepare: 1, accept: 3), [2], false),
    (Quorums.of_sizes(3, prepare: 3, accept: 1), [2], false),
  )

  var (world, _, two) = start_settled(quorums)
  world.erase(two.proposer.membership, down)
  if is_enough {
    two.expect_quick_read(edit world, "A")
  } else {
    expect two.read(edit world) == :unapplied and world.saves == 0
  }
}

test "a read follows a move, and the next takes one round trip" {
  var (world, one, two) = start_settled()
  world.make(second)
  expect one.move(edit world, second) == :move_committed(second)
  _ = one.flush(edit world)
  expect one.add(edit world, "B") == committed("A", "AB")
  _ = one.flush(edit world)

  expect two.read(edit world) == committed("AB", "AB") and two.told == [second]
  two.expect_quick_read(edit world, "AB")
}

test "another register's read is refused by each acceptor" {
  var (world, _, _) = start_settled()
  var stranger = Proposer.new(2, "flags", three, "", saved_round: 0)
  query = stranger.begin_read(_ => {})
  for edit acceptor in world.acceptors {
    expect acceptor.handle(query, _ => panic("it saved")) fails Mismatch.other_name("flags")
  }
}

test "a read is the proposer's one change" {
  var (world, one, two) = start_settled()
  one.begin("B")
  expect one.proposer.begin_read(_ => panic("it saved")) fails ProposerError.busy
  expect one.flush(edit world) == committed("A", "AB")

  expect two.proposer.begin_read(_ => fail DiskFull {}) fails DiskFull {}
  two.begin_read()
  expect two.proposer.begin(_ => panic("it saved")) fails ProposerError.busy
  expect two.proposer.begin_move(second, _ => panic("it saved")) fails ProposerError.busy
  expect two.proposer.begin_read(_ => panic("it saved")) fails ProposerError.busy
  if each(false, true) {
    expect two.flush(edit world) == committed("AB", "AB")
  } else {
    expect two.proposer.give_up() == :unapplied
  }

  expect two.add(edit world, "C") == committed("AB", "ABC")
}

test "a read never gives a value that a later change could pass over" {
  var (world, one, two) = start_settled(), third = User(3)
  one.add_partly(edit world, "B", [each(0, 1)])
  expect two.read(edit world) == committed("AB", "AB")
  world.erase(first, [each(0..3)])
  expect third.add(edit world, "C") == committed("AB", "ABC")
}

test "a read that finds an acceptor behind brings it up to date, with no retry" {
  var (world, one, _) = start_settled(), two = User(2, first, round: 9)
  one.add_partly(edit world, "B", [1, 2])
  world.erase(first, [2])
  two.begin_read()
  expect two.flush(edit world) == committed("AB", "AB") and two.computed == 0
  two.expect_quick_read(edit world, "AB")
}

test "a read that counts the old value of an acceptor that can't save costs a change" {
  var (world, one, _) = start_settled(), two = User(2, first, round: 9)
  world.full_disks = [0]
  expect one.add(edit world, "B") == committed("A", "AB")

  world.down = [0]
  two.expect_quick_read(edit world, "AB")

  world.down = []
  world.saves = 0
  two.begin_read()
  expect two.flush(edit world) == committed("AB", "AB") and world.saves == 4
}

test "equal values under different ballots aren't settled" {
  var (world, one, two) = start_settled(), third = User(3, first, round: 9)
  one.add_partly(edit world, "B", [0])
  third.add_partly(edit world, "", [1])
  two.begin_read()
  two.deliver_sent(edit world)
  expect two.outbox[0].1.ask is :prepare(_)
}

test "a read of a register with no value commits the initial one, so others' can't replace it" {
  var world = World(), one = User(1, initial: "initial"), two = User(2)
  expect one.read(edit world) == committed("initial", "initial")
  two.expect_quick_read(edit world, "initial")
}

test "a read doesn't rest on an acceptor's save that a power cut can still undo" {
  var (world, one, two) = start_settled(), third = User(3)
  var on_disk = storage.to_bytes(world.acceptors[1])
  one.add_partly(edit world, "B", [0, 1])

  // Acceptor 1 crashed in that save, and restarts from what hadn't reached its disk.
  world.acceptors[1] = storage.from_bytes(storage.to_bytes(world.acceptors[1]), 1, "config", three)
  query = two.proposer.begin_read(_ => {})
  expect two.receive(world.acceptors[0].handle(query, _ => panic("it saved"))) is none
  reply = world.acceptors[1].handle(query, next => on_disk = storage.to_bytes(next))
  expect two.receive(reply) == committed("AB", "AB")

  world.acceptors[1] = storage.from_bytes(on_disk, 1, "config", three)
  world.erase(first, [0])
  expect third.add(edit world, "C") == committed("AB", "ABC")
}

test "answers to an earlier read don't count, even after a restart" {
  var (world, one, two) = start_settled()
  two.begin_read()
  stale = two.outbox.map(((id, query)) => world.ask(id, query))
  two.outbox.clear()
  expect one.add(edit world, "B") == committed("A", "AB")

  if each(false, true) { two = User(2, first, two.round) } else { _ = two.proposer.give_up() }
  two.begin_read()
  for reply in stale { expect two.receive(reply) is none }
  expect two.flush(edit world) == committed("AB", "AB")
}

test "an answer to a query isn't a promise, however late it comes" {
  var (world, one, _) = start_settled(), two = User(2, first, round: 9)
  one.add_partly(edit world, "B", [0])
  two.begin_read()
  answers = two.outbox.map(((id, query)) => world.ask(id, query))
  two.outbox.clear()
  for reply in answers + answers { expect two.receive(reply) is none }
  expect two.outbox.size == 3 and two.outbox.all(((_, request)) => request.ask is :prepare(_))
}

test "a read that was outbid asks again, and leaves the writer's next change alone" {
  var (world, one, two) = start_settled()
  one.add_partly(edit world, "B", [0])
  one.retry()
  one.deliver_sent(edit world)
  two.begin_read()
  expect two.flush(edit world) is none
  expect one.flush(edit world) == committed("A", "AB")

  world.saves = 0
  two.retry()
  expect two.flush(edit world) == committed("AB", "AB") and world.saves == 0
}

test "giving up on a read is only uncertain once it has sent a value" {
  var (world, one, _) = start_settled(), two = User(2, first, round: 9)
  one.add_partly(edit world, "B", [0])
  two.begin_read()

  // Its query goes to three acceptors, and then two of three have to promise, and two to accept.
  (steps_to_send_value, steps_to_end) = (3 + 2, 3 + 3 + 2)
  steps = each(0..steps_to_end)
  two.take_steps(edit world, steps)
  has_sent = steps >= steps_to_send_value
  two.outbox.clear()
  two.retry()
  expect (two.outbox[0].1.ask is :prepare(_)) == has_sent
  expect two.proposer.give_up() == if has_sent { :uncertain } else { :unapplied }
}

test "wherever a mover stops, a read gives the value and sees the next change" {
  var (world, one, two) = start_settled(), third = User(3)
  world.make(second)
  one.begin_move(second)
  for _ in 0..each(0..=steps_to_all_new_acceptances) { _ = one.step(edit world) }
  expect two.read(edit world) == committed("A", "A")
  expect third.add(edit world, "B") == committed("A", "AB")
  expect two.read(edit world) == committed("AB", "AB")
}

test "a reader that's handed the membership that it's moving the value to still brings it" {
  var (world, one, two) = start_settled()
  world.make(second)
  one.begin_move(second)
  one.take_steps(edit world, steps_to_all_old_acceptances)
  two.begin_read()
  two.step_until_sent_to(edit world, second)

  world.erase(first)
  two.outbox.clear()
  two.proposer.use_membership(second)
  expect two.finish(edit world) == committed("A", "A")
}

test "where no move has brought the register, a read gives nothing and outbids nobody" {
  var (world, _, _) = start_settled(), early = User(2, second)
  world.make(second)
  expect early.read(edit world) == :unapplied and world.saves == 0
}

test "a read that was outbid as it followed a move doesn't go on leaping" {
  var (world, one, two) = start_settled()
  world.make(second)
  expect one.move(edit world, second) == :move_committed(second)
  expect two.read(edit world) == committed("A", "A")
  round = two.round
  expect two.read(edit world) == committed("A", "A") and two.round == round + 1
}

test "a writer that reads between its tries still leaps further each time" {
  var (world, one, _) = start_settled()
  for lead in [1, 16, 256] {
    rival = Ballot { round: one.round + 5000, proposer: 9 }
    for id in 0..3 { world.ask(id, request_of<Text>(:prepare(rival))) }
    one.begin("B")
    expect one.flush(edit world) is none and one.proposer.give_up() == :unapplied
    one.expect_quick_read(edit world, "A")
    expect one.round == rival.round + lead
  }
}
