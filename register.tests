// These tests deliver each message by hand. The value is a text, and each change adds a letter.

import ./tests/helpers { Declined, DiskFull, first, new_acceptor, request_of, second, three }

type Acceptors { all: List<Acceptor<Text>> = List.filled_by(3, id => new_acceptor<Text>(id)) }

fn Acceptors.ask(edit self, id: AcceptorId, request: Request<Text>) -> Reply<Text> {
  @all[id].handle(request, _ => {})
}

// A proposer, and the letter that its changes add. With `expected`, they're compare-and-sets.
type Writer { proposer: Proposer<Text>, letter: Text, expected: Text? = none }

fn Writer.new(letter: Str, quorums: Quorums = three) -> Writer {
  Writer { proposer: Proposer.new(letter[0], "config", quorums, "", saved_round: 0), letter }
}

fn Writer.begin(edit self) -> Request<Text> {
  @proposer.begin(_ => {})
}

fn Writer.retry(edit self) -> Request<Text> {
  @proposer.retry(_ => {})
}

fn Writer.receive(edit self, reply: Reply<Text>) -> Next<Text> {
  @proposer.receive(reply, text => {
    if @expected is some(expected) and text != expected { text } else { text + @letter }
  })
}

// Gives the request to these acceptors and their replies to the writer, and returns what it says to
// do after the last. It has to say to wait after the others.
fn Writer.exchange(
  edit self,
  edit acceptors: Acceptors,
  request: Request<Text>,
  ids: [AcceptorId],
) -> Next<Text> {
  var next: Next<Text> = :wait
  for id in ids {
    expect next == :wait
    next = @receive(acceptors.ask(id, request))
  }

  next
}

// Runs a prepare round with these acceptors, and returns the accept request.
fn Writer.prepare(
  edit self,
  edit acceptors: Acceptors,
  request: Request<Text>,
  ids: [AcceptorId],
) -> Request<Text> {
  :send(accept) = @exchange(edit acceptors, request, ids) else panic("it should have a quorum")
  accept
}

// Runs both rounds with these acceptors.
fn Writer.finish(
  edit self,
  edit acceptors: Acceptors,
  request: Request<Text>,
  ids: [AcceptorId],
) -> Next<Text> {
  accept = @prepare(edit acceptors, request, ids)
  @exchange(edit acceptors, accept, ids)
}

fn prepare_for(ballot: Ballot) -> Request<Text> { request_of(:prepare(ballot)) }

fn committed(before: Str, after: Str) -> Next<Text> { :done(:committed(Commit { before, after })) }

test "each change builds on the last, whichever quorum it reaches" {
  var acceptors = Acceptors {}, a = Writer("a"), b = Writer("b")
  expect a.finish(edit acceptors, a.begin(), [0, 1]) == committed("", "a")
  expect b.finish(edit acceptors, b.begin(), [2, 1]) == committed("a", "ab")
  expect a.finish(edit acceptors, a.begin(), each([0, 2], [2, 0])) == committed("ab", "aba")
}

test "each round waits for its own quorum" {
  quorums = Quorums.of_sizes(3, prepare: 3, accept: 1)
  var acceptors = Acceptors { all: List.filled_by(3, id => Acceptor.new(id, "config", quorums)) }
  var a = Writer("a", quorums)
  accept = a.prepare(edit acceptors, a.begin(), [0, 1, 2])
  expect a.exchange(edit acceptors, accept, [2]) == committed("", "a")
}

test "a repeated reply counts once" {
  var acceptors = Acceptors {}, a = Writer("a")
  accept = a.prepare(edit acceptors, a.begin(), [0, 0, 0, 1])
  expect a.exchange(edit acceptors, accept, [1, 1, 1, 2]) == committed("", "a")
}

test "a reply to another round, change or proposer counts for nothing" {
  var acceptors = Acceptors {}, a = Writer("a"), b = Writer("b")
  prepare = a.begin()
  accept = a.prepare(edit acceptors, prepare, [0, 1])
  expect a.exchange(edit acceptors, prepare, [0, 1, 2]) == :wait
  _ = b.begin()
  expect b.exchange(edit acceptors, prepare, [0, 1, 2]) == :wait

  expect a.exchange(edit acceptors, accept, [0, 1]) == committed("", "a")
  expect a.exchange(edit acceptors, accept, [0, 1, 2]) == :wait
  _ = a.prepare(edit acceptors, a.begin(), [0, 1])
  expect a.exchange(edit acceptors, accept, [2, 2]) == :wait
}

test "a read of a register that was never changed gives the initial value" {
  var acceptors = Acceptors {}
  var a = Writer { proposer: Proposer.new(1, "config", three, "first", 0), letter: "" }
  expect a.finish(edit acceptors, a.begin(), [0, 1]) == committed("first", "first")
}

test "a change whose value was never sent is unapplied, even if promises come later" {
  var acceptors = Acceptors {}, a = Writer("a")
  prepare = a.begin()
  expect a.exchange(edit acceptors, prepare, [0]) == :wait
  expect a.proposer.give_up() == :unapplied
  expect a.exchange(edit acceptors, prepare, [1, 2]) == :wait
}

test "a change whose value was sent is uncertain, and may take effect afterward" {
  var acceptors = Acceptors {}, a = Writer("a"), b = Writer("b")
  accept = a.prepare(edit acceptors, a.begin(), [0, 1])
  expect a.proposer.give_up() == :uncertain
  _ = acceptors.ask(0, accept)
  expect b.finish(edit acceptors, b.begin(), [0, 2]) == committed("a", "ab")
}

test "a change that declines to compute a value is unapplied" {
  var acceptors = Acceptors {}, a = Writer("a")
  prepare = a.begin()
  _ = a.exchange(edit acceptors, prepare, [0])
  expect a.proposer.receive(acceptors.ask(1, prepare), _ => fail Declined {}) fails Declined {}
  expect a.proposer.give_up() == :unapplied
}

test "after `change` fails, the round keeps its promises, and the next one calls it again" {
  var acceptors = Acceptors {}, a = Writer("a"), b = Writer("b")
  _ = acceptors.ask(1, b.prepare(edit acceptors, b.begin(), [1, 2]))
  _ = a.begin()
  prepare = a.retry()
  _ = a.exchange(edit acceptors, prepare, [0])
  expect a.proposer.receive(acceptors.ask(1, prepare), _ => fail Declined {}) fails Declined {}
  expect a.proposer.is_busy()

  // Only acceptor 1 has b's value. A repeated promise is as good as a new one.
  accept = a.prepare(edit acceptors, prepare, [each(0, 1, 2)])
  expect a.exchange(edit acceptors, accept, [0, 1]) == committed("b", "ba")
}

test "a change that declines in a retry can be retried again, and is uncertain until then" {
  var acceptors = Acceptors {}, a = Writer("a")
  _ = a.prepare(edit acceptors, a.begin(), [0, 1])
  prepare = a.retry()
  _ = a.exchange(edit acceptors, prepare, [0])
  expect a.proposer.receive(acceptors.ask(1, prepare), _ => fail Declined {}) fails Declined {}
  if each(false, true) {
    expect a.finish(edit acceptors, a.retry(), [0, 1]) == committed("", "a")
  } else {
    expect a.proposer.give_up() == :uncertain
  }
}

test "a refusal that comes after its change has ended asks for no retry, but is remembered" {
  var acceptors = Acceptors {}, a = Writer("a")
  _ = acceptors.ask(2, prepare_for(Ballot { round: 50, proposer: 999 }))
  prepare = a.begin()
  if each(false, true) {
    expect a.finish(edit acceptors, prepare, [0, 1]) == committed("", "a")
  } else {
    expect a.proposer.give_up() == :unapplied
  }

  expect a.exchange(edit acceptors, prepare, [2]) == :wait
  expect a.begin().ballot().round == 51
}

test "a refused proposer is told once, and its retry outbids the highest rival" {
  var acceptors = Acceptors {}, a = Writer("a")
  _ = acceptors.ask(0, prepare_for(Ballot { round: 50, proposer: 999 }))
  _ = acceptors.ask(1, prepare_for(Ballot { round: 70, proposer: 999 }))
  prepare = a.begin()
  expect a.exchange(edit acceptors, prepare, [0]) == :outbid
  expect a.exchange(edit acceptors, prepare, [1, 0]) == :wait
  retry = a.retry()
  expect a.exchange(edit acceptors, prepare, [0, 1]) == :wait
  expect a.finish(edit acceptors, retry, [0, 1]) == committed("", "a")
}

test "a proposer outbids a prepare request in its own name that it never sent" {
  var acceptors = Acceptors {}
  var a = Writer { proposer: Proposer.new(1, "config", three, "", 0), letter: "A" }
  expect a.finish(edit acceptors, a.begin(), [0, 1]) == committed("", "A")
  for id in 0..3 {
    _ = acceptors.ask(id, prepare_for(Ballot { round: 50, proposer: 1 }))
  }

  a.letter = "B"
  expect a.exchange(edit acceptors, a.begin(), [0]) == :outbid
  expect a.finish(edit acceptors, a.retry(), [0, 1]) == committed("A", "AB")
}

test "a writer that pauses before each retry isn't shut out by a reader that polls" {
  var acceptors = Acceptors {}, a = Writer("a"), reader = Writer("r")
  reader.letter = ""
  var next: Next<Text> = :outbid
  for _ in 0..10 {
    // The reader polls once in each of the writer's pauses.
    expect reader.finish(edit acceptors, reader.begin(), [0, 1]) == committed("", "")
    prepare = if a.proposer.is_busy() { a.retry() } else { a.begin() }
    _ = a.receive(acceptors.ask(0, prepare))
    if a.receive(acceptors.ask(1, prepare)) is :send(accept) {
      next = a.exchange(edit acceptors, accept, [0, 1])
      break
    }
  }

  expect next == committed("", "a")
}

test "each outbid round makes the next bids leap further, up to a limit, until a commit" {
  var acceptors = Acceptors {}, a = Writer("a")
  var prepare = a.begin()
  for lead in [1, 16, 256, 4096, 65_536, 1_048_576, 1_048_576] {
    rival = Ballot { round: prepare.ballot().round + 5, proposer: 999 }
    _ = acceptors.ask(0, prepare_for(rival))
    expect a.exchange(edit acceptors, prepare, [0]) == :outbid
    expect a.proposer.retry(_ => fail DiskFull {}) fails DiskFull {}
    prepare = a.retry()
    expect prepare.ballot().round == rival.round + lead
  }

  expect a.finish(edit acceptors, prepare, [0, 1]) == committed("", "a")
  expect a.begin().ballot().round == prepare.ballot().round + 1
  expect a.retry().ballot().round == prepare.ballot().round + 2
  expect a.retry().ballot().round == prepare.ballot().round + 3
}

test "a round can succeed after one acceptor has refused it" {
  var acceptors = Acceptors {}, a = Writer("a"), b = Writer("b")
  _ = acceptors.ask(0, b.begin())
  prepare = a.begin()
  expect a.exchange(edit acceptors, prepare, [0]) == :outbid
  expect a.finish(edit acceptors, prepare, [1, 2]) == committed("", "a")
}

test "a refusal or a stale reply between two votes loses neither of them" {
  var acceptors = Acceptors {}, a = Writer("a")
  stale = acceptors.ask(2, a.begin())
  prepare = a.retry()
  _ = acceptors.ask(2, prepare_for(Ballot { round: 50, proposer: 999 }))
  expect a.exchange(edit acceptors, prepare, [0, 2]) == :outbid
  expect a.receive(stale) == :wait
  accept = a.prepare(edit acceptors, prepare, [1])

  _ = acceptors.ask(2, prepare_for(Ballot { round: 70, proposer: 999 }))
  expect a.exchange(edit acceptors, accept, [0, 2]) == :wait
  expect a.receive(stale) == :wait
  expect a.exchange(edit acceptors, accept, [1]) == committed("", "a")
}

test "a change that a rival built on isn't applied again" {
  var acceptors = Acceptors {}, a = Writer("a"), b = Writer("b")
  accept = a.prepare(edit acceptors, a.begin(), [0, 1])
  _ = a.exchange(edit acceptors, accept, [0])
  expect b.finish(edit acceptors, b.begin(), [0, 1]) == committed("a", "ab")
  expect a.exchange(edit acceptors, accept, [1]) == :outbid
  expect a.finish(edit acceptors, a.retry(), [1, 2]) == committed("", "a")
  expect a.finish(edit acceptors, a.begin(), [0, 2]) == committed("ab", "aba")
}

test "a change that a rival passed over is computed again" {
  var acceptors = Acceptors {}, a = Writer("a"), b = Writer("b")
  accept = a.prepare(edit acceptors, a.begin(), [0, 1])
  _ = a.exchange(edit acceptors, accept, [0])
  expect b.finish(edit acceptors, b.begin(), [1, 2]) == committed("", "b")
  expect a.finish(edit acceptors, a.retry(), each([0, 1], [1, 0])) == committed("b", "ba")
}

test "the attempt that's reported is the one that took effect, and not the last" {
  var acceptors = Acceptors {}, a = Writer("a"), b = Writer("b")
  _ = acceptors.ask(0, a.prepare(edit acceptors, a.begin(), [0, 1]))
  _ = acceptors.ask(1, b.prepare(edit acceptors, b.begin(), [1, 2]))
  lost = a.prepare(edit acceptors, a.retry(), [1, 2])
  expect lost.ask is :accept(proposal) and proposal.value == "ba"
  expect a.finish(edit acceptors, a.retry(), [0, 2]) == committed("", "a")
}

test "a compare-and-set is reported as its first round found, if that's the one that took effect" {
  var acceptors = Acceptors {}, a = Writer("a"), b = Writer("b")
  (expected, last_sent, after) = each(("", "b", "a"), ("b", "ba", ""))
  a.expected = expected
  _ = acceptors.ask(0, a.prepare(edit acceptors, a.begin(), [0, 1]))
  _ = acceptors.ask(1, b.prepare(edit acceptors, b.begin(), [1, 2]))
  lost = a.prepare(edit acceptors, a.retry(), [1, 2])
  expect lost.ask is :accept(proposal) and proposal.value == last_sent
  expect a.finish(edit acceptors, a.retry(), [0, 2]) == committed("", after)
  _ = acceptors.ask(1, lost)
  _ = b.retry()
  expect b.finish(edit acceptors, b.retry(), [1, 2]) == committed(after, after + "b")
}

test "a read commits what it finds, so a later read can't miss it" {
  var acceptors = Acceptors {}, a = Writer("a"), reader = Writer("r")
  reader.letter = ""
  _ = acceptors.ask(0, a.prepare(edit acceptors, a.begin(), [0, 1]))
  expect reader.finish(edit acceptors, reader.begin(), [0, 1]) == committed("a", "a")
  expect reader.finish(edit acceptors, reader.begin(), [1, 2]) == committed("a", "a")
}

test "an uncertain change isn't mistaken for the proposer's next one" {
  var acceptors = Acceptors {}, a = Writer("a")
  _ = acceptors.ask(0, a.prepare(edit acceptors, a.begin(), [0, 1]))
  expect a.proposer.give_up() == :uncertain
  expect a.finish(edit acceptors, a.begin(), [0, 1]) == committed("a", "aa")
}

test "a change stays uncertain when every acceptor refuses it, and through a retry" {
  var acceptors = Acceptors {}, a = Writer("a"), b = Writer("b")
  accept = a.prepare(edit acceptors, a.begin(), [0, 1])
  _ = acceptors.ask(0, accept)  // This reply is lost, and the request arrives again below.
  rival = b.begin()
  for id in 0..3 {
    _ = acceptors.ask(id, rival)
    _ = a.exchange(edit acceptors, accept, [id])
  }

  if each(false, true) { _ = a.retry() }
  expect a.proposer.give_up() == :uncertain
}

test "a retry whose save failed leaves the old round running" {
  var acceptors = Acceptors {}, a = Writer("a")
  prepare = a.begin()
  expect a.proposer.retry(_ => fail DiskFull {}) fails DiskFull {}
  expect a.finish(edit acceptors, prepare, [0, 1]) == committed("", "a")
}

test "a round is saved before it's used, and a restarted proposer goes on from it" {
  var a = Proposer.new(7, "config", three, "", saved_round: 41), saved = 41
  expect a.begin(_ => fail DiskFull {}) fails DiskFull {}
  expect not a.is_busy()
  expect a.begin(round => saved = round).ask == :prepare(Ballot { round: 42, proposer: 7 })
  expect saved == 42
}

test "a caller's mistakes are refused" {
  var a = Writer("a")
  expect a.proposer.give_up() fails ProposerError.idle
  expect a.retry() fails ProposerError.idle
  prepare = a.begin()
  expect a.begin() fails ProposerError.busy
  stranger = Reply<Text> {
    setup: prepare.setup,
    acceptor: 3,
    ballot: prepare.ballot(),
    answer: :promised(none),
  }

  expect a.receive(stranger) fails ProposerError.unknown_acceptor(3)
}

test "no answer from an acceptor that doesn't exist is heeded" {
  var a = Writer("a")
  is_busy = each(false, true)
  ballot = if is_busy { a.begin().ballot() } else { Ballot { round: 1, proposer: 7 } }
  rival = Ballot { round: 50, proposer: 999 }
  answer: Answer<Text> = each(:promised(none), :accepted, :refused(rival))
  reply = Reply { setup: a.proposer.setup, acceptor: 3, ballot, answer }
  expect a.receive(reply) fails ProposerError.unknown_acceptor(3)
  next = if is_busy { a.retry() } else { a.begin() }
  expect next.ballot().round < rival.round
}

test "a rival in the last round can't be outbid, and the change is still in progress" {
  var acceptors = Acceptors {}, a = Writer("a")
  _ = acceptors.ask(0, prepare_for(Ballot { round: Int.max_value(), proposer: 999 }))
  prepare = a.begin()
  expect a.exchange(edit acceptors, prepare, [0]) == :outbid
  expect a.retry() fails ProposerError.out_of_rounds
  expect a.finish(edit acceptors, prepare, [1, 2]) == committed("", "a")
}

test "a bid that would leap past the last round takes that round" {
  var acceptors = Acceptors {}, a = Writer("a")
  var prepare = a.begin()
  for round in [50, Int.max_value() - 2] {
    _ = acceptors.ask(0, prepare_for(Ballot { round, proposer: 999 }))
    expect a.exchange(edit acceptors, prepare, [0]) == :outbid
    prepare = a.retry()
  }

  expect prepare.ballot().round == Int.max_value()
  expect a.finish(edit acceptors, prepare, [0, 1]) == committed("", "a")
}

test "rounds never wrap around" {
  var a = Proposer.new(7, "config", three, "", saved_round: Int.max_value())
  expect a.begin(_ => {}) fails ProposerError.out_of_rounds
}

test "each of a caller's mistakes has its own message" {
  var a = Proposer.new(1, "config", three, "", saved_round: 0)
  expect a.give_up() fails ProposerError(e) and "{e}" == "the proposer has no change in progress"
  expect a.begin_move(first, _ => {}) fails ProposerError(e)
    and "{e}" == "a move has to go to the membership after the proposer's"

  _ = a.begin(_ => {})
  expect a.begin(_ => {}) fails ProposerError(e)
    and "{e}" == "the proposer's last change hasn't ended"
}

test "no change, read or move can begin after the last round" {
  var a = Proposer.new(7, "config", three, "", saved_round: Int.max_value())
  message = "there's no higher round left to use"
  expect a.begin(_ => {}) fails ProposerError(e) and "{e}" == message
  expect a.begin_read(_ => {}) fails ProposerError(e) and "{e}" == message
  expect a.begin_move(second, _ => {}) fails ProposerError(e) and "{e}" == message
}
