// With any one bit flipped, or cut short anywhere, saved state fails to load.

import register { Acceptor, Ask, Ballot, Proposal, Quorums, Request, Round }
import register/storage {
  LoadError, membership_from_json, membership_to_json, round_from_json, round_from_old,
  round_to_json,
}
import ./helpers { acceptor_after, first, grid, load_bytes, load_json, second, three }

fn damaged_copies(saved: [u8]) -> List<List<u8>> {
  var copies = List<List<u8>>()
  for at in 0..saved.size {
    copies.push(copy saved[..at])
    for bit in 0..8 {
      var flipped = copy saved
      flipped[at] ^= u8(1 << bit)
      copies.push(flipped)
    }
  }

  copies
}

fn expect_damage_noticed<T: Owned + Equal>(
  state: T,
  saved: [u8],
  load: fn([u8]) -> T fails LoadError,
) {
  expect load(saved) == state
  for damaged in damaged_copies(saved) { expect load(damaged) fails LoadError.damaged }
}

fn check_in_bytes(acceptor: Acceptor<Text>) {
  expect_damage_noticed(acceptor, storage.to_bytes(acceptor), saved => load_bytes<Text>(saved))
}

fn check_in_json(acceptor: Acceptor<Text>) {
  expect_damage_noticed(acceptor, storage.to_json(acceptor), saved => load_json<Text>(saved))
}

fn check_round(round: Round) {
  expect_damage_noticed(round, round_to_json(round), saved => round_from_json(saved))
}

test "damage to an acceptor that has accepted oslo, or to round 300, is noticed" {
  ballot = Ballot { round: 1, proposer: 1 }
  acceptor = acceptor_after<Text>([
    :accept(Proposal { ballot, value: "oslo", lineage: Map.of_pairs([(1, 1)]) }),
  ])
  check_in_bytes(acceptor)
  check_in_json(acceptor)
  check_round(300)
}

test "damage to any acceptor in bytes is noticed" (earlier: Ask<Text>, later: Ask<Text>) {
  check_in_bytes(acceptor_after<Text>([earlier, later]))
}

test "damage to any acceptor in JSON is noticed" (earlier: Ask<Text>, later: Ask<Text>) {
  check_in_json(acceptor_after<Text>([earlier, later]))
}

test "damage to any round is noticed" (round: Round) { check_round(round) }

test "damage to a membership is noticed, whatever its text" (text: Text) {
  for membership in [first, second.next(grid, text)] {
    saved = membership_to_json(membership)
    expect_damage_noticed(membership, saved, found => membership_from_json(found))
  }
}

test "damage to an acceptor of a later membership is noticed" {
  var acceptor = Acceptor<Text>.in_membership(1, "config", second)
  proposal = Proposal<Text> {
    ballot: Ballot { round: 1, proposer: 1 },
    value: "oslo",
    lineage: Map(),
  }

  ask: Ask<Text> =
    each(:accept(proposal), :accept_move(proposal, Box.of(second.next(three, "g,h,i"))))
  _ = acceptor.handle(Request { setup: acceptor.setup, ask }, _ => {})
  expect_damage_noticed(acceptor, storage.to_bytes(acceptor), saved => {
    storage.from_bytes_in<Acceptor<Text>>(saved, 1, "config", second)
  })

  expect_damage_noticed(acceptor, storage.to_json(acceptor), saved => {
    storage.from_json_in<Acceptor<Text>>(saved, 1, "config", second)
  })
}

// An upgrade may be run again, on files that it has already brought over.
test "saved state is never taken to be from before registers had names, even if it's damaged" {
  acceptor = acceptor_after<Text>([:prepare(Ballot { round: 1, proposer: 1 })])
  for saved in [storage.to_bytes(acceptor), storage.to_json(acceptor).into_bytes()] {
    for found in damaged_copies(saved) + [saved] {
      expect storage.from_old_bytes<Acceptor<Text>>(
        found,
        1,
        "config",
        three,
      ) fails LoadError.damaged
      expect storage.from_old_json<Acceptor<Text>>(
        found,
        1,
        "config",
        three,
      ) fails LoadError.damaged
    }
  }

  round = round_to_json(300).into_bytes()
  for found in damaged_copies(round) + [round] {
    expect round_from_old(found) fails LoadError.damaged
  }
}

test "an acceptor isn't loaded as one with another id, name or settings" {
  (id, name, quorums) =
    each((0, "config", three), (1, "flags", three), (1, "config", Quorums.majority(5)))
  other = Acceptor<Text>.new(id, name, quorums)
  expect load_bytes<Text>(storage.to_bytes(other)) fails LoadError.other_acceptor
  expect load_json<Text>(storage.to_json(other)) fails LoadError.other_acceptor
}

test "an acceptor isn't loaded as one of another membership, even if the settings are equal" {
  all = [first, second, first.next(three, ""), second.next(three, "d,e,f")]
  own = all[each(0..4)]
  acceptor = Acceptor<Text>.in_membership(1, "config", own)
  in_bytes = storage.to_bytes(acceptor)
  in_json = storage.to_json(acceptor)
  for other in all.filter(membership => membership != own) {
    expect storage.from_bytes_in<Acceptor<Text>>(in_bytes, 1, "config", other) fails :other_acceptor
    expect storage.from_json_in<Acceptor<Text>>(in_json, 1, "config", other) fails :other_acceptor
  }
}
