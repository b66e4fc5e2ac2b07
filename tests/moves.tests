// A register moves to new acceptors. Its value is a text, and each change adds to it.

import random
import register {
  AcceptorId, Ask, Ballot, Mismatch, Outcome, ProposerError, Quorums, Reply, Request,
}
import ./helpers { DiskFull, first, grid, request_of, second, three }
import ./world {
  User, World, committed, setup_of, start_settled, steps_to_all_new_acceptances,
  steps_to_all_old_acceptances, steps_to_commit, steps_to_one_old_acceptance,
  steps_to_send_proposal,
}

const rival = first.next(three, "g,h,i")

// A proposer that has got nowhere in this many steps is stuck.
const steps_for_several_rounds = 20

// Proposer 1 has committed "A" in membership 1, though acceptor 2 has missed it. Membership 2's
// acceptors have been made.
fn start() -> (World, User) {
  var world = World([first, second]), user = User(1)
  expect user.add(edit world, "A") == committed("", "A")
  user.outbox.clear()
  (world, user)
}

// Proposer 1 begins the move to membership 2, and stops after so many of its requests have arrived.
fn stop_after(steps: Int) -> (World, User) {
  var (world, one) = start()
  one.begin_move(second)
  for step in 1..=steps {
    expect one.step(edit world)
      == if step == steps_to_commit { some(:move_committed(second)) } else { none }
  }

  (world, one)
}

test "each count of a move's steps reaches the point that it's named for" {
  steps = each(0..=steps_to_all_new_acceptances)
  var (world, one) = stop_after(steps)
  query: Ask<Text> = :query(Ballot { round: 1, proposer: 2 })
  [in_old, in_new] = [first, second].map(membership => [0, 1, 2].count(id => {
    answer = world.ask(id, Request { setup: setup_of(membership), ask: query }).answer
    if membership == first { answer is :holds_move(_, _) } else { answer is :holds(some(_)) }
  })) else panic("there are two")

  is_on_its_way = one.outbox.any(((_, request)) => request.ask is :accept_move(_, _))
  expect (is_on_its_way or in_old > 0) == (steps >= steps_to_send_proposal)
  expect (in_old > 0) == (steps >= steps_to_one_old_acceptance)
  expect (in_old == 3) == (steps >= steps_to_all_old_acceptances)
  expect (in_new == 3) == (steps >= steps_to_all_new_acceptances)
}

test "nothing commits where no move has brought the register" {
  var (world, one) = start()
  request = request_of<Text>(:prepare(Ballot { round: 9, proposer: 3 }))
  for edit acceptor in world.acceptors[3..] {
    expect acceptor.handle(request, _ => panic("it saved")) fails Mismatch.other_membership(1)
  }

  var two = User(2, each(first, second))
  two.begin("B")
  two.proposer.use_membership(second)
  two.outbox.retain(((_, sent)) => sent.setup.number == 2)
  expect two.finish(edit world) == :unapplied and two.computed == 0
  expect one.add(edit world, "") == committed("A", "A")
}

test "a proposer that was handed a membership too soon can be handed its old one back" {
  var (world, one) = start()
  one.begin("B")
  one.proposer.use_membership(second)
  one.take_steps(edit world, steps_for_several_rounds)
  one.proposer.use_membership(first)
  expect one.finish(edit world) == committed("A", "AB")
}

test "handing a proposer the membership that it's on doesn't disturb its round" {
  var (world, one) = start()
  one.begin("B")
  round = one.round
  one.deliver_sent(edit world)
  expect one.step(edit world) is none  // One acceptor has accepted.
  one.proposer.use_membership(first)
  expect one.finish(edit world) == committed("A", "AB") and one.round == round
}

test "a reply only counts in its own membership" {
  var (world, one) = start()
  one.begin("B")
  (_, request) = one.outbox[0]
  other = each(second, first.next(three, ""), first.next(Quorums.majority(5), ""))
  for id in 0..3 {
    reply = world.ask(id, request)
    expect one.proposer.receive(Reply { ..reply, setup: setup_of(other) }, _ => panic("it changed"))
      == :wait
  }

  expect one.proposer.give_up() == :unapplied
}

test "a move replaces a lost acceptor, and then needs none of the old ones" {
  var (world, one) = start()
  world.erase(first, [0])
  expect one.move(edit world, second) == :move_committed(second)
  expect one.proposer.membership == second and one.computed == 1
  world.erase(first)
  world.erase(second, [2])
  expect one.add(edit world, "B") == committed("A", "AB")
}

test "a proposer that's two moves behind is told of each, and goes on with its change" {
  var (world, one) = start()
  five = first.next(Quorums.majority(5), "five")
  square = five.next(grid, "square")
  for next in [five, square] {
    world.make(next)
    expect one.move(edit world, next) == :move_committed(next)
  }

  var two = User(2)
  expect two.add(edit world, "B") == committed("A", "AB")
  expect two.told == [five, square] and square.number == 3 and two.computed == 1
}

test "a change that the move took along isn't applied again" {
  var (world, one) = start(), two = User(2)
  two.begin("B")
  two.propose_to(edit world, [0, 1])

  expect one.move(edit world, second) == :move_committed(second)
  if each(false, true) {
    world.erase(first)
    two.proposer.use_membership(second)
  }

  expect two.finish(edit world) == committed("A", "AB") and two.computed == 1
  expect one.add(edit world, "") == committed("AB", "AB")
}

test "a move whose new acceptors don't answer is unapplied, and strands nothing" {
  var (world, one) = start(), two = User(2)
  world.erase(second, [1, 2])
  expect one.move(edit world, second) == :unapplied
  world.erase(second)
  expect two.add(edit world, "B") == committed("A", "AB") and two.proposer.membership == first
  expect one.add(edit world, "") == committed("AB", "AB") and one.proposer.membership == first
}

test "a move waits for both of the new quorums, and for no more" {
  (quorums, down, is_enough): (Quorums, List<AcceptorId>, Bool) = each(
    (Quorums.of_sizes(3, prepare: 1, accept: 3), [2], false),
    (Quorums.of_sizes(3, prepare: 3, accept: 1), [2], false),
    (grid, [2, 3], false),
    (grid, [1, 3], false),
    (grid, [3], true),
  )

  var (world, one) = start()
  next = first.next(quorums, "")
  world.make(next)
  world.erase(next, down)
  expect one.move(edit world, next) == if is_enough { :move_committed(next) } else { :unapplied }
  expect one.add(edit world, "B") == committed("A", "AB")
}

test "a register that was never changed moves with its initial value" {
  var world = World([first, second]), one = User(1, initial: "initial")
  expect one.move(edit world, second) == :move_committed(second)
  var two = User(2, second)
  expect two.add(edit world, "") == committed("initial", "initial")
}

test "a move that doesn't go to the next membership is refused, and so is one during a change" {
  var (_, one) = start()
  for next in [first, second.next(three, "")] {
    expect one.proposer.begin_move(next, _ => panic("it saved")) fails ProposerError.not_next
  }

  expect one.proposer.begin_move(second, _ => fail DiskFull {}) fails DiskFull {}
  expect one.proposer.begin(_ => {}).setup == setup_of(first)
  expect one.proposer.begin_move(second, _ => panic("it saved")) fails ProposerError.busy
}

test "wherever the mover crashes, changes commit, and so does the same move" {
  var (world, crashed) = stop_after(each(0..=steps_to_commit)), two = User(2)
  expect two.add(edit world, "B") == committed("A", "AB")

  // What it had sent may still arrive.
  if each(false, true) {
    for (id, request) in crashed.outbox { world.ask(id, request) }
  }

  var one = User(1, first, crashed.round)
  expect one.move(edit world, second) == :move_committed(second)
  world.erase(first)
  expect one.add(edit world, "") == committed("AB", "AB")
}

test "a proposer that restarts on the membership that it was told of needs no old acceptor" {
  steps = each(steps_to_one_old_acceptance..=steps_to_all_old_acceptances)
  var (world, _) = stop_after(steps), two = User(2)
  two.begin("B")
  while two.told.is_empty() { expect two.step(edit world) is none }

  world.erase(first)
  world.erase(second, [each(0..3)])
  var restarted = User(2, two.told[0], two.round)
  expect restarted.add(edit world, "B") == committed("A", "AB")
}

test "giving up is uncertain once the move's proposal is sent, and others' changes commit" {
  steps = each(0..steps_to_commit)
  var (world, one) = stop_after(steps), two = User(2)
  expect one.proposer.give_up()
    == if steps < steps_to_send_proposal { :unapplied } else { :uncertain }
  expect two.add(edit world, "B") == committed("A", "AB")
  expect one.add(edit world, "C") == committed("AB", "ABC")
}

test "a change that has only helped a move along is unapplied" {
  var (world, _) = stop_after(steps_to_all_old_acceptances), two = User(2)
  world.erase(second)
  expect two.add(edit world, "B") == :unapplied and two.computed == 0 and two.told.is_empty()
}

test "a proposer that's handed the membership that it's moving the value to still brings it" {
  var (world, _) = stop_after(steps_to_all_old_acceptances), two = User(2)
  two.begin("B")
  two.step_until_sent_to(edit world, second)

  world.erase(first)
  two.proposer.use_membership(second)
  expect two.finish(edit world) == committed("A", "AB")
}

test "the same move commits again, whoever asks, and whatever has happened since" {
  var (world, one) = stop_after(steps_to_commit)
  expect one.add(edit world, "B") == committed("A", "AB")
  if each(false, true) { world.erase(first) }
  if each(false, true) {
    third = second.next(three, "g,h,i")
    world.make(third)
    expect one.move(edit world, third) == :move_committed(third)
  }

  var two = User(2, each(first, second))
  expect two.move(edit world, second) == :move_committed(second)
  expect two.add(edit world, "") == committed("AB", "AB")
}

test "asking for a move again is uncertain if the proposer knows that it may have taken effect" {
  var (world, one) = stop_after(steps_to_all_old_acceptances), two = User(2)
  expect one.proposer.give_up() == :uncertain
  one.begin_move(second)
  expect one.proposer.give_up() == :uncertain

  // The one old acceptor that answers has the move's proposal.
  world.erase(first, [1, 2])
  expect two.move(edit world, second) == :uncertain
}

test "a move's unapplied only speaks for that request, until the proposer hears of the move" {
  var (world, _) = stop_after(steps_to_all_new_acceptances), two = User(2)
  two.begin_move(second)
  two.outbox.clear()
  expect two.proposer.give_up() == :unapplied

  two.begin_move(second)
  expect two.outbox[0].1.setup == setup_of(second) and two.step(edit world) is none
  expect two.proposer.give_up() == :uncertain
}

test "a proposer that only heard of a move by `moved` gets unapplied if nobody answers it" {
  var (world, one, two) = start_settled()
  world.make(second)
  expect one.move(edit world, second) == :move_committed(second)
  expect two.add(edit world, "B") == committed("A", "AB") and two.told == [second]

  two.begin_move(second)
  two.outbox.clear()
  expect two.proposer.give_up() == :unapplied
  expect two.move(edit world, second) == :move_committed(second)
}

test "a mover that has restarted gets unapplied, though its earlier request takes effect" {
  var (world, one, two) = start_settled()
  world.make(second)
  one.begin_move(second)
  one.propose_to(edit world, [2])
  expect one.proposer.give_up() == :uncertain

  var restarted = User(1, first, one.round)
  restarted.begin_move(second)
  expect restarted.proposer.give_up() == :unapplied

  world.erase(first, [0])
  expect two.add(edit world, "B") == committed("A", "AB") and two.proposer.membership == second
}

test "a proposer still knows that it has sent a move's proposal after asking for a rival" {
  var (world, one) = start(), two = User(2)
  [a, b, c] = ["a", "b", "c"].map(text => first.next(three, text)) else panic("there are three")
  for next in [a, b, c] { world.make(next) }

  one.begin_move(a)
  one.propose_to(edit world, [2])
  expect one.proposer.give_up() == :uncertain

  one.begin_move(b)
  one.propose_to(edit world, [])
  expect one.proposer.give_up() == :uncertain

  for next in [a, b, c] {
    one.begin_move(next)
    expect one.proposer.give_up() == if next == c { :unapplied } else { :uncertain }
  }

  world.erase(first, [0])
  expect two.add(edit world, "B") == committed("A", "AB") and two.told == [a]
}

test "a move that comes second is lost, and finishes the winner's if it has to" {
  var (world, _) = stop_after(each(steps_to_all_old_acceptances..=steps_to_commit)), two = User(2)
  world.make(rival)
  expect two.move(edit world, rival) == :lost(second) and two.proposer.membership == second
  world.erase(first)
  expect two.move(edit world, rival) == :lost(second)
  expect two.add(edit world, "B") == committed("A", "AB")
}

test "a mover whose old acceptors are gone can be handed the winner" {
  var (world, _) = stop_after(steps_to_commit), two = User(2)
  world.make(rival)
  world.erase(first)
  two.begin_move(rival)
  two.take_steps(edit world, steps_for_several_rounds)
  expect two.proposer.use_membership(second.next(three, "")) fails ProposerError.not_next
  two.proposer.use_membership(second)
  expect two.finish(edit world) == :lost(second)
}

test "of two rival moves, one commits and the other is lost, however they interleave" (seed: Int) {
  var (world, one) = start(), rng = random.new(seed)
  world.make(rival)
  var users = [one, User(2)], replies = List<Reply<Text>>()
  var outcomes: List<Outcome<Text>?> = [none, none]
  users[0].begin_move(second)
  users[1].begin_move(rival)

  while outcomes.has(none) {
    at = rng.below(2)
    if not replies.is_empty() and rng.chance(0.5) {
      reply = replies.swap_remove(rng.below(replies.size))
      owner = reply.ballot.proposer - 1
      if users[owner].receive(reply) is some(outcome) { outcomes[owner] = outcome }
    } else if users[at].take_any(edit rng) is some((id, request)) {
      replies.push(world.ask(id, request))
    } else if outcomes[at] is none and rng.chance(0.1) {
      users[at].retry()
    }
  }

  (winner, loser) = if outcomes[0] is some(:lost(_)) { (rival, second) } else { (second, rival) }
  expect outcomes.has(:move_committed(winner)) and outcomes.has(:lost(winner))
  expect outcomes[if winner == second { 0 } else { 1 }] == :move_committed(winner)

  var misled = User(3, loser), third = User(4, winner)
  expect misled.add(edit world, "B") == :unapplied and misled.computed == 0
  expect third.add(edit world, "") == committed("A", "A")
}
