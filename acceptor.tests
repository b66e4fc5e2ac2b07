import ./checksum
import ./messages { Ask, Round }
import ./storage { LoadError }
import ./tests/helpers { DiskFull, acceptor_after, load_json, new_acceptor, request_of, second }

fn ballot(round: Round, proposer: Int = 1) -> Ballot { Ballot { round, proposer } }

fn proposal(round: Round, value: Str) -> Proposal<Text> {
  Proposal { ballot: ballot(round), value, lineage: Map() }
}

// An acceptor, and everything that it has saved.
type Machine { acceptor: Acceptor<Text> = new_acceptor(0), saves: List<Acceptor<Text>> = [] }

fn Machine.ask(edit self, ask: Ask<Text>) -> Answer<Text> {
  request = request_of(ask)
  reply = @acceptor.handle(request, next => @saves.push(next))
  expect reply.acceptor == 0 and reply.ballot == request.ballot()
  expect @saves.last() == @acceptor
  reply.answer
}

test "a promise reports the latest accepted proposal" {
  var machine = Machine {}
  expect machine.ask(:prepare(ballot(1))) == :promised(none)
  expect machine.ask(:accept(proposal(1, "a"))) == :accepted
  expect machine.ask(:prepare(ballot(2))) == :promised(proposal(1, "a"))
  expect machine.ask(:accept(proposal(2, "b"))) == :accepted
  expect machine.ask(:prepare(ballot(3))) == :promised(proposal(2, "b"))
}

test "a promise says where a move goes, until a later proposal replaces that move" {
  var machine = Machine {}
  expect machine.ask(:accept_move(proposal(1, "a"), Box.of(second))) == :accepted
  expect machine.ask(:prepare(ballot(2))) == :promised_move(proposal(1, "a"), Box.of(second))
  expect machine.ask(:prepare(ballot(3))) == :promised_move(proposal(1, "a"), Box.of(second))
  expect machine.ask(:accept_move(proposal(2, "b"), Box.of(second))) == :refused(ballot(3))
  expect machine.ask(:accept(proposal(3, "b"))) == :accepted
  expect machine.ask(:prepare(ballot(4))) == :promised(proposal(3, "b"))
}

test "a query is told the latest accepted proposal, whatever its ballot, and nothing is saved" {
  query: Ask<Text> = :query(ballot(each(1, 9)))
  var machine = Machine {}
  _ = machine.ask(:prepare(ballot(2)))
  expect machine.ask(query) == :holds(none)
  _ = machine.ask(:accept(proposal(2, "a")))
  expect machine.ask(query) == :holds(proposal(2, "a"))
  _ = machine.ask(:accept_move(proposal(3, "a"), Box.of(second)))
  expect machine.ask(query) == :holds_move(proposal(3, "a"), Box.of(second))
  expect machine.saves.size == 3
}

test "queries make no difference to any other request" (asks: List<Ask<Text>>) {
  var polled = new_acceptor<Text>(0), quiet = new_acceptor<Text>(0)
  for ask in asks {
    request = request_of(ask)
    if ask is :query(_) {
      _ = polled.handle(request, _ => panic("it saved"))
    } else {
      expect polled.handle(request, _ => {}) == quiet.handle(request, _ => {})
    }
  }
}

test "a lower ballot is refused, and the proposer breaks a tie" {
  var machine = Machine {}
  _ = machine.ask(:prepare(ballot(2, 5)))
  expect machine.ask(:prepare(ballot(1, 9))) == :refused(ballot(2, 5))
  expect machine.ask(:prepare(ballot(2, 4))) == :refused(ballot(2, 5))
  expect machine.ask(:accept(proposal(2, "a"))) == :refused(ballot(2, 5))
  expect machine.saves.size == 1
  expect machine.ask(:prepare(ballot(2, 6))) == :promised(none)
}

test "accepting a proposal promises its ballot too" {
  var machine = Machine {}
  expect machine.ask(:accept(proposal(3, "a"))) == :accepted
  expect machine.ask(:accept(proposal(2, "b"))) == :refused(ballot(3))
}

test "a repeated request gets the same answer" {
  ask: Ask<Text> = each(:prepare(ballot(1)), :accept(proposal(1, "a")))
  var machine = Machine {}
  first = machine.ask(ask)
  expect machine.ask(ask) == first
}

test "an acceptor that restarts from a save that never finished saves again before it replies" {
  ask: Ask<Text> = each(:prepare(ballot(1)), :accept(proposal(1, "a")))
  var before_crash = new_acceptor<Text>(0), in_cache = new_acceptor<Text>(0)
  expect before_crash.handle(request_of(ask), next => {
    in_cache = next
    fail DiskFull {}
  }) fails DiskFull {}

  var machine = Machine { acceptor: in_cache }
  _ = machine.ask(ask)
  expect machine.saves.size == 1
}

test "an acceptor that restarts with a value saves it once, before it first answers a query" {
  before_crash = acceptor_after<Text>([:accept(proposal(1, "a"))])
  var restarted = load_json<Text>(storage.to_json(before_crash)), saves = List<Acceptor<Text>>()
  query = request_of<Text>(:query(ballot(9)))
  expect restarted.handle(query, _ => fail DiskFull {}) fails DiskFull {}
  for _ in 0..3 {
    expect restarted.handle(query, next => saves.push(next)).answer == :holds(proposal(1, "a"))
  }

  expect saves == [before_crash] and restarted == before_crash
}

test "a restarted acceptor needn't save for a query if it has no value, or has saved since" {
  has_value = each(false, true)
  ask: Ask<Text> = if has_value { :accept(proposal(1, "a")) } else { :prepare(ballot(1)) }
  var restarted = load_json<Text>(storage.to_json(acceptor_after([ask])))
  if has_value {
    _ = restarted.handle(request_of<Text>(:prepare(ballot(2))), _ => {})
  }

  expect restarted.handle(request_of<Text>(:query(ballot(9))), _ => panic("it saved")) succeeds
}

test "a request whose save failed is saved again before it's answered" {
  ask: Ask<Text> = each(:prepare(ballot(1)), :accept(proposal(1, "a")))
  var machine = Machine {}
  expect machine.acceptor.handle(request_of(ask), _ => fail DiskFull {}) fails DiskFull {}
  expect machine.acceptor == new_acceptor<Text>(0)
  _ = machine.ask(ask)
  expect machine.saves.size == 1
}

test "an acceptor that accepted more than it promised can't be read, whatever its checksum" {
  acceptor = acceptor_after<Text>([:accept(proposal(2, "oslo"))])
  state = json.encode(acceptor.to_saved())
  expect load_json<Text>(checksum.wrap_json(state)) == acceptor
  damaged = state.replace(`"promised":{"round":2`, `"promised":{"round":1`)
  expect load_json<Text>(checksum.wrap_json(damaged)) fails LoadError.unreadable
}
