// Messages reach machines of another register or membership, or ones with other quorum settings.

import register {
  Acceptor, Answer, Ask, Ballot, Membership, Mismatch, Outcome, Proposer, Quorums, Reply, Request,
  Setup,
}
import register/storage
import ./helpers { first, grid, second, three }
import ./world { User, World, committed, start_settled }

// Makes a change with no retry, which would hide that a stranger had outbid it.
fn User.add_in_one_round(edit self, edit world: World, text: Str) -> Outcome<Text> {
  @begin(text)
  @flush(edit world) else @proposer.give_up()
}

// Each setup that differs from "config" with `three`, and what's said of it.
fn strangers() -> List<(Setup, Mismatch)> {
  five = Quorums.majority(5)
  [
    (Setup("flags", three), :other_name("flags")),
    (Setup("flags", five), :other_name("flags")),
    (Setup("config", five), :other_settings),
    (Setup("config", Quorums.of_sizes(3, 3, 2)), :other_settings),
    (Setup("config", Quorums.of_sizes(3, 2, 3)), :other_settings),
  ]
}

test "another register's accept request doesn't replace a commit" {
  var (config, writer, _) = start_settled()
  var flags = World(name: "flags"), stranger = User(2, name: "flags")
  accept = stranger.prepare(edit flags, stranger.begin("on"), [0, 1])
  expect config.acceptors[0].handle(accept, _ => panic("it saved")) fails Mismatch.other_name(
    "flags"
  )
  expect writer.add_in_one_round(edit config, "") == committed("A", "A")
}

test "another register's promise isn't a vote" {
  var config = World(), writer = User(1)
  var flags = World(name: "flags"), stranger = User(1, name: "flags")
  prepare = writer.begin("")
  strange = flags.ask(1, stranger.begin(""))
  expect strange.ballot == prepare.ballot()

  expect writer.exchange(edit config, prepare, [0]) == :wait
  expect writer.proposer.receive(strange, _ => panic("it changed")) fails Mismatch.other_name(
    "flags"
  )
  expect writer.exchange(edit config, prepare, [1]) is :send(_)
}

test "a proposer with smaller quorums doesn't replace a commit" {
  five = Membership.first(Quorums.majority(5))
  var world = World([five]), writer = User(1, five), stranger = User(2)
  expect writer.run_rounds(edit world, writer.begin("A"), [2, 3, 4]) == committed("", "A")

  prepare = stranger.begin("B")
  for id in 0..2 {
    edit acceptor = world.acceptors[id]
    expect acceptor.handle(prepare, _ => {}) fails Mismatch.other_settings
    acceptor = storage.from_bytes(storage.to_bytes(acceptor), id, "config", five.quorums)
    expect acceptor.handle(prepare, _ => {}) fails Mismatch.other_settings
  }

  expect stranger.proposer.give_up() == :unapplied
  expect stranger.add_in_one_round(edit world, "B") == :unapplied
  var reader = User(3, Membership.first(Quorums.of_sizes(5, 3, 3)))
  expect reader.run_rounds(edit world, reader.begin(""), [0, 1, 2]) == committed("A", "A")
}

test "a grid takes its groups in any order, but not with its rounds swapped" {
  reordered = Quorums.of_groups(4, [[3, 2], [1, 0], [0, 1]], [[1, 3], [0, 2]])
  var world = World([Membership.first(grid)]), writer = User(1, Membership.first(reordered))
  expect writer.add_in_one_round(edit world, "A") == committed("", "A")

  swapped = Quorums.of_groups(4, [[0, 2], [1, 3]], [[0, 1], [2, 3]])
  var stranger = User(2, Membership.first(swapped))
  expect world.acceptors[0].handle(stranger.begin(""), _ => {}) fails Mismatch.other_settings
}

test "any text is a name, and only matches itself" {
  names: List<Text> = ["config", "Config", "config ", "conf", "", "\u{e9}", "e\u{301}", "a\"\n"]
  name = names[each(0..names.size)]
  other = names[each(0..names.size)]
  var world = World(name: name), writer = User(1, name: other)
  expect writer.add_in_one_round(edit world, "A")
    == if other == name { committed("", "A") } else { :unapplied }
}

test "an acceptor says what differs, the name first, whatever it's asked" (
  earlier: Ask<Text>,
  ask: Ask<Text>,
) {
  var acceptor = Acceptor<Text>.new(0, "config", three)
  _ = acceptor.handle(Request { setup: acceptor.setup, ask: earlier }, _ => {})
  before = acceptor
  for (setup, mismatch) in strangers() {
    expect acceptor.handle(Request { setup, ask }, _ => panic("it saved")) fails Mismatch(e)
      and e == mismatch
    expect acceptor == before
  }
}

type UpToFive = Int where 0 <= it < 5

test "a proposer says what differs, the name first, whatever it's answered" (
  acceptor: UpToFive,
  answer: Answer<Text>,
) {
  var writer = Proposer.new(1, "config", three, "", saved_round: 0)
  ballot = writer.begin(_ => {}).ballot()
  for (setup, mismatch) in strangers() {
    reply = Reply { setup, acceptor, ballot, answer }
    expect writer.receive(reply, _ => panic("it changed")) fails Mismatch(e) and e == mismatch
  }

  expect writer.retry(_ => {}).ballot() == Ballot { round: 2, proposer: 1 }
}

test "an acceptor only answers its own membership, even if the settings are equal" (
  ask: Ask<Text>,
) {
  five = Quorums.majority(5)
  all = [first, second, first.next(three, ""), second.next(three, "d,e,f"), first.next(five, "")]
  for own in all {
    var acceptor = Acceptor<Text>.in_membership(0, "config", own)
    for other in all.filter(membership => membership != own) {
      request = Request { setup: Setup.in_membership("config", other), ask }
      is_alike = other.number == own.number and other.text == own.text
      expect acceptor.handle(request, _ => panic("it saved")) fails Mismatch(e)
        and e == if is_alike { :other_settings } else { :other_membership(other.number) }
    }

    expect acceptor == Acceptor<Text>.in_membership(0, "config", own)
    setup = Setup.in_membership("config", own)
    expect acceptor.handle(Request { setup, ask }, _ => {}).setup == setup
  }
}

expect "{Mismatch.other_name("flags")}"
  == `the message is for a register with another name, "flags"`

expect "{Mismatch.other_settings}" == "the message has other quorum settings"

expect "{Mismatch.other_membership(2)}"
  == "the message is for another membership, with the number 2"
