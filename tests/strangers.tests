// Messages reach machines of another register or membership, or ones with other quorum settings.

import register {
  Acceptor, AcceptorId, Answer, Ask, Ballot, Commit, Mismatch, Outcome, Proposer, Quorums, Reply,
  Request, Setup,
}
import register/storage
import ./helpers { first, grid, second, three }

type Acceptors { all: List<Acceptor<Text>> }

fn Acceptors.new(name: Str, quorums: Quorums) -> Acceptors {
  Acceptors {
    all: List.filled_by(quorums.acceptor_count, id => Acceptor<Text>.new(id, name, quorums)),
  }
}

fn new_proposer(id: Int, name: Str, quorums: Quorums) -> Proposer<Text> {
  Proposer.new(id, name, quorums, "", saved_round: 0)
}

// Makes a change that adds some text, through these acceptors. A request that fails gets no reply.
fn Acceptors.add(
  edit self,
  edit proposer: Proposer<Text>,
  text: Str,
  ids: [AcceptorId],
) -> Outcome<Text> {
  var requests: List<Request<Text>> = [proposer.begin(_ => {})]
  while requests.pop() is some(request) {
    for id in ids {
      reply = @all[id].handle(request, _ => {}) catch Mismatch(_) { continue }
      match proposer.receive(reply, value => value + text) {
        :wait | :outbid => {}
        :send(accept) => requests.push(accept)
        :moved(_) => panic("nothing moves here")
        :done(outcome) => return outcome
      }
    }
  }

  proposer.give_up()
}

// Runs a prepare round for a change that adds some text, and returns its accept request.
fn Acceptors.prepare(edit self, edit proposer: Proposer<Text>, text: Str) -> Request<Text> {
  prepare = proposer.begin(_ => {})
  for edit acceptor in @all {
    reply = acceptor.handle(prepare, _ => {})
    if proposer.receive(reply, value => value + text) is :send(accept) { return accept }
  }

  panic("every acceptor should have promised")
}

fn committed(before: Str, after: Str) -> Outcome<Text> { :committed(Commit { before, after }) }

test "another register's accept request doesn't replace a commit" {
  var config = Acceptors("config", three), writer = new_proposer(1, "config", three)
  var flags = Acceptors("flags", three), stranger = new_proposer(2, "flags", three)
  expect config.add(edit writer, "oslo", [0, 1, 2]) == committed("", "oslo")

  accept = flags.prepare(edit stranger, "on")
  expect config.all[0].handle(accept, _ => panic("it saved")) fails Mismatch.other_name("flags")
  expect config.add(edit writer, "", [0, 1, 2]) == committed("oslo", "oslo")
}

test "another register's promise isn't a vote" {
  var config = Acceptors("config", three), writer = new_proposer(1, "config", three)
  var flags = Acceptors("flags", three), stranger = new_proposer(1, "flags", three)
  prepare = writer.begin(_ => {})
  strange = flags.all[1].handle(stranger.begin(_ => {}), _ => {})
  expect strange.ballot == prepare.ballot()

  expect writer.receive(config.all[0].handle(prepare, _ => {}), value => value) == :wait
  expect writer.receive(strange, _ => panic("it changed")) fails Mismatch.other_name("flags")
  expect writer.receive(config.all[1].handle(prepare, _ => {}), value => value) is :send(_)
}

test "a proposer with smaller quorums doesn't replace a commit" {
  five = Quorums.majority(5)
  var acceptors = Acceptors("config", five), writer = new_proposer(1, "config", five)
  expect acceptors.add(edit writer, "A", [2, 3, 4]) == committed("", "A")

  var stranger = new_proposer(2, "config", three)
  prepare = stranger.begin(_ => {})
  for id in 0..2 {
    expect acceptors.all[id].handle(prepare, _ => {}) fails Mismatch.other_settings
    acceptors.all[id] = storage.from_bytes(storage.to_bytes(acceptors.all[id]), id, "config", five)
    expect acceptors.all[id].handle(prepare, _ => {}) fails Mismatch.other_settings
  }

  expect stranger.give_up() == :unapplied
  expect acceptors.add(edit stranger, "B", [0, 1]) == :unapplied
  var reader = new_proposer(3, "config", Quorums.of_sizes(5, 3, 3))
  expect acceptors.add(edit reader, "", [0, 1, 2]) == committed("A", "A")
}

test "a grid takes its groups in any order, but not with its rounds swapped" {
  var acceptors = Acceptors("config", grid)
  var writer =
    new_proposer(1, "config", Quorums.of_groups(4, [[3, 2], [1, 0], [0, 1]], [[1, 3], [0, 2]]))
  expect acceptors.add(edit writer, "A", [0, 1, 2, 3]) == committed("", "A")

  var stranger = new_proposer(2, "config", Quorums.of_groups(4, [[0, 2], [1, 3]], [[0, 1], [2, 3]]))
  expect acceptors.all[0].handle(stranger.begin(_ => {}), _ => {}) fails Mismatch.other_settings
}

test "any text is a name, and only matches itself" {
  names: List<Text> = ["config", "Config", "config ", "conf", "", "\u{e9}", "e\u{301}", "a\"\n"]
  name = names[each(0..names.size)]
  other = names[each(0..names.size)]
  var acceptors = Acceptors(name, three), writer = new_proposer(1, other, three)
  expect acceptors.add(edit writer, "A", [0, 1])
    == if other == name { committed("", "A") } else { :unapplied }
}

// Each setup that differs from "config" with `three`, and what's said of it.
fn strangers() -> List<(Setup, Mismatch)> {
  five = Quorums.majority(5)
  [
    (Setup("flags", three), :other_name("flags")),
    (Setup("flags", five), :other_name("flags")),
    (Setup("config", five), :other_settings),
    (Setup("config", Quorums.of_sizes(3, 3, 2)), :other_settings),
    (Setup("config", Quorums.of_sizes(3, 2, 3)), :other_settings),
  ]
}

test "an acceptor says what differs, the name first, whatever it's asked" (
  earlier: Ask<Text>,
  ask: Ask<Text>,
) {
  var acceptor = Acceptor<Text>.new(0, "config", three)
  _ = acceptor.handle(Request { setup: acceptor.setup, ask: earlier }, _ => {})
  before = acceptor
  for (setup, mismatch) in strangers() {
    expect acceptor.handle(Request { setup, ask }, _ => panic("it saved")) fails Mismatch(e)
      and e == mismatch
    expect acceptor == before
  }
}

test "an acceptor only answers its own membership, even if the settings are equal" (
  ask: Ask<Text>,
) {
  five = Quorums.majority(5)
  all = [first, second, first.next(three, ""), second.next(three, "d,e,f"), first.next(five, "")]
  for own in all {
    var acceptor = Acceptor<Text>.in_membership(0, "config", own)
    for other in all.filter(membership => membership != own) {
      request = Request { setup: Setup.in_membership("config", other), ask }
      is_alike = other.number == own.number and other.text == own.text
      expect acceptor.handle(request, _ => panic("it saved")) fails Mismatch(e)
        and e == if is_alike { :other_settings } else { :other_membership(other.number) }
    }

    expect acceptor == Acceptor<Text>.in_membership(0, "config", own)
    setup = Setup.in_membership("config", own)
    expect acceptor.handle(Request { setup, ask }, _ => {}).setup == setup
  }
}

type UpToFive = Int where 0 <= it < 5

test "so does a proposer, whatever it's answered" (acceptor: UpToFive, answer: Answer<Text>) {
  var writer = new_proposer(1, "config", three)
  ballot = writer.begin(_ => {}).ballot()
  for (setup, mismatch) in strangers() {
    reply = Reply { setup, acceptor, ballot, answer }
    expect writer.receive(reply, _ => panic("it changed")) fails Mismatch(e) and e == mismatch
  }

  expect writer.retry(_ => {}).ballot() == Ballot { round: 2, proposer: 1 }
}

expect "{Mismatch.other_name("flags")}"
  == `the message is for a register with another name, "flags"`

expect "{Mismatch.other_settings}" == "the message has other quorum settings"

expect "{Mismatch.other_membership(2)}"
  == "the message is for another membership, with the number 2"
