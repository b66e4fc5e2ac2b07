// These tests deliver each message by hand. The value is a text, and each change adds a letter.

import ./tests/helpers { Declined, DiskFull, first, request_of, second, three }
import ./tests/world { User, World, committed }

fn prepare_for(ballot: Ballot) -> Request<Text> { request_of(:prepare(ballot)) }

test "each change builds on the last, whichever quorum it reaches" {
  var world = World(), a = User(1), b = User(2)
  expect a.run_rounds(edit world, a.begin("a"), [0, 1]) == committed("", "a")
  expect b.run_rounds(edit world, b.begin("b"), [2, 1]) == committed("a", "ab")
  expect a.run_rounds(edit world, a.begin("a"), each([0, 2], [2, 0])) == committed("ab", "aba")
}

test "each round waits for its own quorum" {
  membership = Membership.first(Quorums.of_sizes(3, prepare: 3, accept: 1))
  var world = World([membership]), a = User(1, membership)
  accept = a.prepare(edit world, a.begin("a"), [0, 1, 2])
  expect a.accept(edit world, accept, [2]) == committed("", "a")
}

test "a repeated reply counts once" {
  var world = World(), a = User(1)
  accept = a.prepare(edit world, a.begin("a"), [0, 0, 0, 1])
  expect a.accept(edit world, accept, [1, 1, 1, 2]) == committed("", "a")
}

test "a reply to another round, change or proposer counts for nothing" {
  var world = World(), a = User(1), b = User(2)
  prepare = a.begin("a")
  accept = a.prepare(edit world, prepare, [0, 1])
  expect a.exchange(edit world, prepare, [0, 1, 2]) == :wait
  b.begin("b")
  expect b.exchange(edit world, prepare, [0, 1, 2]) == :wait

  expect a.accept(edit world, accept, [0, 1]) == committed("", "a")
  expect a.exchange(edit world, accept, [0, 1, 2]) == :wait
  _ = a.prepare(edit world, a.begin("a"), [0, 1])
  expect a.exchange(edit world, accept, [2, 2]) == :wait
}

test "a read of a register that was never changed gives the initial value" {
  var world = World(), a = User(1, initial: "first")
  expect a.run_rounds(edit world, a.begin(""), [0, 1]) == committed("first", "first")
}

test "a change whose value was never sent is unapplied, even if promises come later" {
  var world = World(), a = User(1)
  prepare = a.begin("a")
  expect a.exchange(edit world, prepare, [0]) == :wait
  expect a.proposer.give_up() == :unapplied
  expect a.exchange(edit world, prepare, [1, 2]) == :wait
}

test "a change whose value was sent is uncertain, and may take effect afterward" {
  var world = World(), a = User(1), b = User(2)
  accept = a.prepare(edit world, a.begin("a"), [0, 1])
  expect a.proposer.give_up() == :uncertain
  world.ask(0, accept)
  expect b.run_rounds(edit world, b.begin("b"), [0, 2]) == committed("a", "ab")
}

test "a change that declines to compute a value is unapplied" {
  var world = World(), a = User(1)
  prepare = a.begin("a")
  _ = a.exchange(edit world, prepare, [0])
  expect a.proposer.receive(world.ask(1, prepare), _ => fail Declined {}) fails Declined {}
  expect a.proposer.give_up() == :unapplied
}

test "after `change` fails, the round keeps its promises, and the next one calls it again" {
  var world = World(), a = User(1), b = User(2)
  world.ask(1, b.prepare(edit world, b.begin("b"), [1, 2]))
  a.begin("a")
  prepare = a.retry()
  _ = a.exchange(edit world, prepare, [0])
  expect a.proposer.receive(world.ask(1, prepare), _ => fail Declined {}) fails Declined {}
  expect a.proposer.is_busy()

  // Only acceptor 1 has b's value. A repeated promise is as good as a new one.
  accept = a.prepare(edit world, prepare, [each(0, 1, 2)])
  expect a.accept(edit world, accept, [0, 1]) == committed("b", "ba")
}

test "a change that declines in a retry can be retried again, and is uncertain until then" {
  var world = World(), a = User(1)
  _ = a.prepare(edit world, a.begin("a"), [0, 1])
  prepare = a.retry()
  _ = a.exchange(edit world, prepare, [0])
  expect a.proposer.receive(world.ask(1, prepare), _ => fail Declined {}) fails Declined {}
  if each(false, true) {
    expect a.run_rounds(edit world, a.retry(), [0, 1]) == committed("", "a")
  } else {
    expect a.proposer.give_up() == :uncertain
  }
}

test "a refusal that comes after its change has ended asks for no retry, but is remembered" {
  var world = World(), a = User(1)
  world.ask(2, prepare_for(Ballot { round: 50, proposer: 999 }))
  prepare = a.begin("a")
  if each(false, true) {
    expect a.run_rounds(edit world, prepare, [0, 1]) == committed("", "a")
  } else {
    expect a.proposer.give_up() == :unapplied
  }

  expect a.exchange(edit world, prepare, [2]) == :wait
  expect a.begin("a").ballot().round == 51
}

test "a refused proposer is told once, and its retry outbids the highest rival" {
  var world = World(), a = User(1)
  world.ask(0, prepare_for(Ballot { round: 50, proposer: 999 }))
  world.ask(1, prepare_for(Ballot { round: 70, proposer: 999 }))
  prepare = a.begin("a")
  expect a.exchange(edit world, prepare, [0]) == :outbid
  expect a.exchange(edit world, prepare, [1, 0]) == :wait
  retry = a.retry()
  expect a.exchange(edit world, prepare, [0, 1]) == :wait
  expect a.run_rounds(edit world, retry, [0, 1]) == committed("", "a")
}

test "a proposer outbids a prepare request in its own name that it never sent" {
  var world = World(), a = User(1)
  expect a.run_rounds(edit world, a.begin("A"), [0, 1]) == committed("", "A")
  for id in 0..3 {
    world.ask(id, prepare_for(Ballot { round: 50, proposer: 1 }))
  }

  expect a.exchange(edit world, a.begin("B"), [0]) == :outbid
  expect a.run_rounds(edit world, a.retry(), [0, 1]) == committed("A", "AB")
}

test "a writer that pauses before each retry isn't shut out by a reader that polls" {
  var world = World(), a = User(1), reader = User(3)
  var outcome: Outcome<Text>? = none
  for _ in 0..10 {
    // The reader polls once in each of the writer's pauses.
    expect reader.run_rounds(edit world, reader.begin(""), [0, 1]) == committed("", "")
    prepare = if a.proposer.is_busy() { a.retry() } else { a.begin("a") }
    _ = a.hear(world.ask(0, prepare))
    if a.hear(world.ask(1, prepare)) is :send(accept) {
      outcome = a.accept(edit world, accept, [0, 1])
      break
    }
  }

  expect outcome == committed("", "a")
}

test "each outbid round makes the next bids leap further, up to a limit, until a commit" {
  var world = World(), a = User(1)
  var prepare = a.begin("a")
  for lead in [1, 16, 256, 4096, 65_536, 1_048_576, 1_048_576] {
    rival = Ballot { round: prepare.ballot().round + 5, proposer: 999 }
    world.ask(0, prepare_for(rival))
    expect a.exchange(edit world, prepare, [0]) == :outbid
    expect a.proposer.retry(_ => fail DiskFull {}) fails DiskFull {}
    prepare = a.retry()
    expect prepare.ballot().round == rival.round + lead
  }

  expect a.run_rounds(edit world, prepare, [0, 1]) == committed("", "a")
  expect a.begin("a").ballot().round == prepare.ballot().round + 1
  expect a.retry().ballot().round == prepare.ballot().round + 2
  expect a.retry().ballot().round == prepare.ballot().round + 3
}

test "a round can succeed after one acceptor has refused it" {
  var world = World(), a = User(1), b = User(2)
  world.ask(0, b.begin("b"))
  prepare = a.begin("a")
  expect a.exchange(edit world, prepare, [0]) == :outbid
  expect a.run_rounds(edit world, prepare, [1, 2]) == committed("", "a")
}

test "a refusal or a stale reply between two votes loses neither of them" {
  var world = World(), a = User(1)
  stale = world.ask(2, a.begin("a"))
  prepare = a.retry()
  world.ask(2, prepare_for(Ballot { round: 50, proposer: 999 }))
  expect a.exchange(edit world, prepare, [0, 2]) == :outbid
  expect a.hear(stale) == :wait
  accept = a.prepare(edit world, prepare, [1])

  world.ask(2, prepare_for(Ballot { round: 70, proposer: 999 }))
  expect a.exchange(edit world, accept, [0, 2]) == :wait
  expect a.hear(stale) == :wait
  expect a.accept(edit world, accept, [1]) == committed("", "a")
}

test "a change that a rival built on isn't applied again" {
  var world = World(), a = User(1), b = User(2)
  accept = a.prepare(edit world, a.begin("a"), [0, 1])
  _ = a.exchange(edit world, accept, [0])
  expect b.run_rounds(edit world, b.begin("b"), [0, 1]) == committed("a", "ab")
  expect a.exchange(edit world, accept, [1]) == :outbid
  expect a.run_rounds(edit world, a.retry(), [1, 2]) == committed("", "a")
  expect a.run_rounds(edit world, a.begin("a"), [0, 2]) == committed("ab", "aba")
}

test "a change that a rival passed over is computed again" {
  var world = World(), a = User(1), b = User(2)
  accept = a.prepare(edit world, a.begin("a"), [0, 1])
  _ = a.exchange(edit world, accept, [0])
  expect b.run_rounds(edit world, b.begin("b"), [1, 2]) == committed("", "b")
  expect a.run_rounds(edit world, a.retry(), each([0, 1], [1, 0])) == committed("b", "ba")
}

test "the attempt that's reported is the one that took effect, and not the last" {
  var world = World(), a = User(1), b = User(2)
  world.ask(0, a.prepare(edit world, a.begin("a"), [0, 1]))
  world.ask(1, b.prepare(edit world, b.begin("b"), [1, 2]))
  lost = a.prepare(edit world, a.retry(), [1, 2])
  expect lost.ask is :accept(proposal) and proposal.value == "ba"
  expect a.run_rounds(edit world, a.retry(), [0, 2]) == committed("", "a")
}

test "a compare-and-set is reported as its first round found, if that's the one that took effect" {
  var world = World(), a = User(1), b = User(2)
  (expected, last_sent, after) = each(("", "b", "a"), ("b", "ba", ""))
  world.ask(0, a.prepare(edit world, a.begin_change(:add_if(expected, "a")), [0, 1]))
  world.ask(1, b.prepare(edit world, b.begin("b"), [1, 2]))
  lost = a.prepare(edit world, a.retry(), [1, 2])
  expect lost.ask is :accept(proposal) and proposal.value == last_sent
  expect a.run_rounds(edit world, a.retry(), [0, 2]) == committed("", after)
  world.ask(1, lost)
  b.retry()
  expect b.run_rounds(edit world, b.retry(), [1, 2]) == committed(after, after + "b")
}

test "a read commits what it finds, so a later read can't miss it" {
  var world = World(), a = User(1), reader = User(3)
  world.ask(0, a.prepare(edit world, a.begin("a"), [0, 1]))
  expect reader.run_rounds(edit world, reader.begin(""), [0, 1]) == committed("a", "a")
  expect reader.run_rounds(edit world, reader.begin(""), [1, 2]) == committed("a", "a")
}

test "an uncertain change isn't mistaken for the proposer's next one" {
  var world = World(), a = User(1)
  world.ask(0, a.prepare(edit world, a.begin("a"), [0, 1]))
  expect a.proposer.give_up() == :uncertain
  expect a.run_rounds(edit world, a.begin("a"), [0, 1]) == committed("a", "aa")
}

test "a change stays uncertain when every acceptor refuses it, and through a retry" {
  var world = World(), a = User(1), b = User(2)
  accept = a.prepare(edit world, a.begin("a"), [0, 1])
  world.ask(0, accept)  // This reply is lost, and the request arrives again below.
  rival = b.begin("b")
  for id in 0..3 {
    world.ask(id, rival)
    _ = a.exchange(edit world, accept, [id])
  }

  if each(false, true) { a.retry() }
  expect a.proposer.give_up() == :uncertain
}

test "a retry whose save failed leaves the old round running" {
  var world = World(), a = User(1)
  prepare = a.begin("a")
  expect a.proposer.retry(_ => fail DiskFull {}) fails DiskFull {}
  expect a.run_rounds(edit world, prepare, [0, 1]) == committed("", "a")
}

test "a round is saved before it's used, and a restarted proposer goes on from it" {
  var a = Proposer.new(7, "config", three, "", saved_round: 41), saved = 41
  expect a.begin(_ => fail DiskFull {}) fails DiskFull {}
  expect not a.is_busy()
  expect a.begin(round => saved = round).ask == :prepare(Ballot { round: 42, proposer: 7 })
  expect saved == 42
}

test "a caller's mistakes are refused" {
  var a = User(1)
  expect a.proposer.give_up() fails ProposerError.idle
  expect a.retry() fails ProposerError.idle
  prepare = a.begin("a")
  expect a.begin("a") fails ProposerError.busy
  stranger = Reply<Text> {
    setup: prepare.setup,
    acceptor: 3,
    ballot: prepare.ballot(),
    answer: :promised(none),
  }

  expect a.hear(stranger) fails ProposerError.unknown_acceptor(3)
}

test "no answer from an acceptor that doesn't exist is heeded" {
  var a = User(1)
  is_busy = each(false, true)
  ballot = if is_busy { a.begin("a").ballot() } else { Ballot { round: 1, proposer: 7 } }
  rival = Ballot { round: 50, proposer: 999 }
  answer: Answer<Text> = each(:promised(none), :accepted, :refused(rival))
  reply = Reply { setup: a.proposer.setup, acceptor: 3, ballot, answer }
  expect a.hear(reply) fails ProposerError.unknown_acceptor(3)
  next = if is_busy { a.retry() } else { a.begin("a") }
  expect next.ballot().round < rival.round
}

test "a rival in the last round can't be outbid, and the change is still in progress" {
  var world = World(), a = User(1)
  world.ask(0, prepare_for(Ballot { round: Int.max_value(), proposer: 999 }))
  prepare = a.begin("a")
  expect a.exchange(edit world, prepare, [0]) == :outbid
  expect a.retry() fails ProposerError.out_of_rounds
  expect a.run_rounds(edit world, prepare, [1, 2]) == committed("", "a")
}

test "a bid that would leap past the last round takes that round" {
  var world = World(), a = User(1)
  var prepare = a.begin("a")
  for round in [50, Int.max_value() - 2] {
    world.ask(0, prepare_for(Ballot { round, proposer: 999 }))
    expect a.exchange(edit world, prepare, [0]) == :outbid
    prepare = a.retry()
  }

  expect prepare.ballot().round == Int.max_value()
  expect a.run_rounds(edit world, prepare, [0, 1]) == committed("", "a")
}

test "rounds never wrap around" {
  var a = Proposer.new(7, "config", three, "", saved_round: Int.max_value())
  expect a.begin(_ => {}) fails ProposerError.out_of_rounds
}

test "each of a caller's mistakes has its own message" {
  var a = Proposer.new(1, "config", three, "", saved_round: 0)
  expect a.give_up() fails ProposerError(e) and "{e}" == "the proposer has no change in progress"
  expect a.begin_move(first, _ => {}) fails ProposerError(e)
    and "{e}" == "a move has to go to the membership after the proposer's"

  _ = a.begin(_ => {})
  expect a.begin(_ => {}) fails ProposerError(e)
    and "{e}" == "the proposer's last change hasn't ended"
}

test "no change, read or move can begin after the last round" {
  var a = Proposer.new(7, "config", three, "", saved_round: Int.max_value())
  message = "there's no higher round left to use"
  expect a.begin(_ => {}) fails ProposerError(e) and "{e}" == message
  expect a.begin_read(_ => {}) fails ProposerError(e) and "{e}" == message
  expect a.begin_move(second, _ => {}) fails ProposerError(e) and "{e}" == message
}
