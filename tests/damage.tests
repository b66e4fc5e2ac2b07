// With any one bit flipped, or cut short anywhere, saved state fails to load or loads as it was.

import bytes
import json
import register { Acceptor, Ask, Ballot, Proposal, Round }
import ./helpers { new_acceptor, request_of }

fn expect_damage_noticed<T: Owned + Equal>(state: T, saved: [u8], load: fn([u8]) -> T?) {
  expect load(saved) == state
  for at in 0..saved.size {
    if load(saved[..at]) is some(loaded) { expect loaded == state }
    for bit in 0..8 {
      var flipped = copy saved
      flipped[at] ^= u8(1 << bit)
      if load(flipped) is some(loaded) { expect loaded == state }
    }
  }
}

fn acceptor_after(asks: [Ask<Text>]) -> Acceptor<Text> {
  var acceptor = new_acceptor<Text>(1)
  for ask in asks {
    _ = acceptor.handle(request_of(ask), _ => {})
  }

  acceptor
}

fn check_in_bytes(acceptor: Acceptor<Text>) {
  expect_damage_noticed(
    acceptor,
    bytes.encode(acceptor),
    saved => bytes.try_decode<Acceptor<Text>>(saved),
  )
}

fn check_in_json(acceptor: Acceptor<Text>) {
  expect_damage_noticed(
    acceptor,
    json.encode(acceptor),
    saved => json.decode_saved<Acceptor<Text>>(saved) catch _ { return none },
  )
}

fn check_round(round: Round) {
  expect_damage_noticed(round, bytes.encode(round), saved => bytes.try_decode<Round>(saved))
}

test "damage to an acceptor that has accepted oslo, or to round 300, is noticed" {
  ballot = Ballot { round: 1, proposer: 1 }
  acceptor =
    acceptor_after([:accept(Proposal { ballot, value: "oslo", lineage: Map.of_pairs([(1, 1)]) })])
  check_in_bytes(acceptor)
  check_in_json(acceptor)
  check_round(300)
}

test "damage to any acceptor in bytes is noticed" (first: Ask<Text>, second: Ask<Text>) {
  check_in_bytes(acceptor_after([first, second]))
}

test "damage to any acceptor in JSON is noticed" (first: Ask<Text>, second: Ask<Text>) {
  check_in_json(acceptor_after([first, second]))
}

test "damage to any round is noticed" (round: Round) { check_round(round) }
