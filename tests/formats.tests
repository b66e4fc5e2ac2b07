// Messages and acceptors can be written in any format that the user's value has.

import bytes { Bytes }
import json { Json }
import register { Acceptor, Ask, Ballot, Proposal, Reply, Request }
import ./helpers { new_acceptor, request_of }

data Config is Bytes, Json { primary: Text }

test "every message reads back" (request: Request<Config>, reply: Reply<Config>) {
  expect bytes.try_decode<Request<Config>>(bytes.encode(request)) == request
  expect json.try_decode<Request<Config>>(json.encode(request)) == request
  expect bytes.try_decode<Reply<Config>>(bytes.encode(reply)) == reply
  expect json.try_decode<Reply<Config>>(json.encode(reply)) == reply
}

test "a restored acceptor answers as the original does" (asks: List<Ask<Config>>) {
  var original = new_acceptor<Config>(1)
  var in_bytes = bytes.encode(original)
  var in_json = json.encode(original)
  for ask in asks {
    request = request_of(ask)
    var from_bytes = bytes.try_decode<Acceptor<Config>>(in_bytes) else panic("it was just written")
    var from_json = json.decode<Acceptor<Config>>(in_json)
    reply = original.handle(request, _ => {})
    expect from_bytes.handle(request, next => in_bytes = bytes.encode(next)) == reply
    expect from_json.handle(request, next => in_json = json.encode(next)) == reply
  }
}

// A register that says who holds a lock has such a value.
test "a value that's none isn't mistaken for no proposal" (ask: Ask<Text?>) {
  request = request_of(ask)
  var acceptor = new_acceptor<Text?>(1)
  _ = acceptor.handle(request, _ => {})
  reply = acceptor.handle(request_of<Text?>(:prepare(request.ballot())), _ => {})
  expect bytes.try_decode<Acceptor<Text?>>(bytes.encode(acceptor)) == acceptor
  expect json.try_decode<Acceptor<Text?>>(json.encode(acceptor)) == acceptor
  expect bytes.try_decode<Reply<Text?>>(bytes.encode(reply)) == reply
  expect json.try_decode<Reply<Text?>>(json.encode(reply)) == reply
}

test "a saved acceptor that was cut short can't be read" (ask: Ask<Config>) {
  var acceptor = new_acceptor<Config>(1)
  _ = acceptor.handle(request_of(ask), _ => {})
  in_bytes = bytes.encode(acceptor)
  for size in 0..in_bytes.size {
    expect bytes.try_decode<Acceptor<Config>>(in_bytes[..size]) is none
  }

  in_json = json.encode(acceptor)
  for size in 0..in_json.size {
    expect json.try_decode<Acceptor<Config>>(in_json.first_bytes(size)) is none
  }
}

test "an acceptor that accepted more than it promised can't be read" {
  ballot = Ballot { round: 2, proposer: 7 }
  var acceptor = new_acceptor<Config>(1)
  _ = acceptor.handle(
    request_of(:accept(Proposal { ballot, value: Config { primary: "oslo" }, lineage: Map() })),
    _ => {},
  )
  saved = json.encode(acceptor)
  expect json.try_decode<Acceptor<Config>>(saved) is not none
  damaged = saved.replace(`"promised":{"round":2`, `"promised":{"round":1`)
  expect json.try_decode<Acceptor<Config>>(damaged) is none
}
