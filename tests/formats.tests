// Messages and acceptors can be written in any format that the user's value has.

import bytes { Bytes }
import json { Json }
import register { Ask, Ballot, Proposal, Reply, Request }
import register/storage { LoadError }
import ./helpers { acceptor_after, load_bytes, load_json, new_acceptor, request_of, second }

data Config is Bytes, Json { primary: Text }

test "every message reads back" (request: Request<Config>, reply: Reply<Config>) {
  expect bytes.try_decode<Request<Config>>(bytes.encode(request)) == request
  expect json.try_decode<Request<Config>>(json.encode(request)) == request
  expect bytes.try_decode<Reply<Config>>(bytes.encode(reply)) == reply
  expect json.try_decode<Reply<Config>>(json.encode(reply)) == reply
}

test "a restored acceptor answers as the original does" (asks: List<Ask<Config>>) {
  var original = new_acceptor<Config>(1)
  var in_bytes = storage.to_bytes(original)
  var in_json = storage.to_json(original)
  for ask in asks {
    request = request_of(ask)
    var from_bytes = load_bytes<Config>(in_bytes)
    var from_json = load_json<Config>(in_json)
    reply = original.handle(request, _ => {})
    expect from_bytes.handle(request, next => in_bytes = storage.to_bytes(next)) == reply
    expect from_json.handle(request, next => in_json = storage.to_json(next)) == reply
  }
}

// A register that says who holds a lock has such a value.
test "a value that's none isn't mistaken for no proposal" (ask: Ask<Text?>) {
  var acceptor = acceptor_after([ask])
  reply = acceptor.handle(request_of<Text?>(:prepare(request_of(ask).ballot())), _ => {})
  expect load_bytes<Text?>(storage.to_bytes(acceptor)) == acceptor
  expect load_json<Text?>(storage.to_json(acceptor)) == acceptor
  expect bytes.try_decode<Reply<Text?>>(bytes.encode(reply)) == reply
  expect json.try_decode<Reply<Text?>>(json.encode(reply)) == reply
}

test "a saved acceptor that was cut short can't be read" (ask: Ask<Config>) {
  acceptor = acceptor_after([ask])
  in_bytes = storage.to_bytes(acceptor)
  for size in 0..in_bytes.size {
    expect load_bytes<Config>(in_bytes[..size]) fails LoadError.damaged
  }

  in_json = storage.to_json(acceptor)
  for size in 0..in_json.size {
    expect load_json<Config>(in_json.first_bytes(size)) fails LoadError.damaged
  }
}

test "a move to quorums that don't overlap can't be read" {
  proposal = Proposal<Int> { ballot: Ballot { round: 1, proposer: 1 }, value: 0, lineage: Map() }
  written = json.encode(request_of<Int>(:accept_move(proposal, Box.of(second))))
  expect json.try_decode<Request<Int>>(written) is not none
  widened = written.replace(`"quorums":{"acceptor_count":3`, `"quorums":{"acceptor_count":4`)
  expect json.try_decode<Request<Int>>(widened) is none
}
