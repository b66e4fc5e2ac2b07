// Quorum settings mean the same, whether they're made directly or read in.

import json
import register { Acceptor, Membership, Quorums }
import ./world { User, World, committed }

test "a proposer with settings from JSON is answered by acceptors that were given those lists" {
  from_file = json.decode<Quorums>(
    `{"acceptor_count":4,"prepare":{"one_of":[[2,3],[0,1]]},"accept":{"one_of":[[0,2],[1,3]]}}`
  )

  var world = World {}, one = User(1, Membership.first(from_file))
  world.make(Membership.first(Quorums.of_groups(4, [[2, 3], [0, 1]], [[0, 2], [1, 3]])))
  expect one.add(edit world, "A") == committed("", "A")
}

test "settings that name a missing acceptor, or could never finish a round, can't be read" {
  (prepare, accept) = each(
    (`{"one_of":[[7]]}`, `{"one_of":[[7]]}`),
    (`{"one_of":[]}`, `{"one_of":[[0]]}`),
    (`{"at_least":4}`, `{"at_least":2}`),
  )

  expect json.decode<Quorums>(
    "\{\"acceptor_count\":3,\"prepare\":{prepare},\"accept\":{accept}}"
  ) fails
}
