// Quorum settings mean the same, whether they're made directly or read in.

import bytes { Bytes }
import json { Json }
import register { AcceptorId, Ask, Ballot, Membership, Quorums, Request, Rule, Setup }
import ./world { User, World, committed }

test "a proposer with settings from JSON is answered by acceptors that were given those lists" {
  from_file = json.decode<Quorums>(
    `{"acceptor_count":4,"prepare":{"one_of":[[2,3],[0,1]]},"accept":{"one_of":[[0,2],[1,3]]}}`
  )

  made = Quorums.of_groups(4, [[2, 3], [0, 1]], [[0, 2], [1, 3]])
  var world = World([Membership.first(made)]), one = User(1, Membership.first(from_file))
  expect one.add(edit world, "A") == committed("", "A")
}

test "settings that name a missing acceptor, or could never finish a round, can't be read" {
  (prepare, accept) = each(
    (`{"one_of":[[7]]}`, `{"one_of":[[7]]}`),
    (`{"one_of":[]}`, `{"one_of":[[0]]}`),
    (`{"at_least":4}`, `{"at_least":2}`),
  )

  expect json.decode<Quorums>(
    "\{\"acceptor_count\":3,\"prepare\":{prepare},\"accept\":{accept}}"
  ) fails
}

// These are written just as Quorums, a Membership and a Request are, but may hold anything.
data AnyQuorums is Bytes, Json { acceptor_count: Size, prepare: Rule, accept: Rule }
data AnyMembership is Bytes, Json { number: Int = 2, quorums: AnyQuorums, text: Text = "d,e,f" }
data AnySetup { name: Text, settings: AnyQuorums }
data AnyRequest is Bytes, Json { setup: AnySetup, ask: Ask<Int> }

// What a user gets by passing the same numbers or lists directly. No call mixes the two.
fn AnyQuorums.made(self) -> Quorums? {
  {
    match (@prepare, @accept) {
      (:at_least(prepare), :at_least(accept)) => Quorums.of_sizes(@acceptor_count, prepare, accept)
      (:one_of(prepare), :one_of(accept)) => Quorums.of_groups(@acceptor_count, prepare, accept)
      else => return none
    }
  } catch _ {
    return none
  }
}

fn expect_read_as_made(written: AnyQuorums) {
  made = written.made()
  expect json.try_decode<Quorums>(json.encode(written)) == made
  expect bytes.try_decode<Quorums>(bytes.encode(written)) == made

  inside = AnyMembership { quorums: written }
  membership = made.map(quorums => Membership { number: inside.number, quorums, text: inside.text })
  expect json.try_decode<Membership>(json.encode(inside)) == membership
  expect bytes.try_decode<Membership>(bytes.encode(inside)) == membership

  some(quorums) = made else return
  ask: Ask<Int> = :prepare(Ballot { round: 1, proposer: 1 })
  sent = AnyRequest { setup: AnySetup { name: "config", settings: written }, ask }
  request = Request<Int> { setup: Setup("config", quorums), ask }
  expect json.try_decode<Request<Int>>(json.encode(sent)) == request
  expect bytes.try_decode<Request<Int>>(bytes.encode(sent)) == request
}

test "any sizes are read as they're made" {
  expect_read_as_made(AnyQuorums {
    acceptor_count: each(0..=4),
    prepare: :at_least(each(0..=5)),
    accept: each(Rule.at_least(each(0..=5)), :one_of([[0]])),
  })
}

type SmallId = Int where 0 <= it <= 3

// Drawn groups seldom overlap, so they're also tried with an acceptor in common.
test "any groups are read as they're made" (
  prepare: List<List<SmallId>>,
  accept: List<List<SmallId>>,
) {
  common: List<AcceptorId> = each([], [1])
  expect_read_as_made(AnyQuorums {
    acceptor_count: each(3, 4),
    prepare: :one_of(prepare.map(group => group.map(id => Size(id)) + common)),
    accept: :one_of(accept.map(group => group.map(id => Size(id)) + common)),
  })
}
