// The user's value may get a new version, while files and other machines still have the old one.

import bytes { Anywhere, Bytes }
import json { Json }
import register { Acceptor, Ballot, OldAcceptor, Proposal, Reply, Request }
import register/storage { LoadError }
import ./helpers { acceptor_after, load_bytes, load_json, request_of, three }

// The timeout was in seconds, and is now in milliseconds. Only the version tells the two apart.
data OldConfig is Bytes, Json { timeout: u32 }
data Config { timeout: Int }

Config is Bytes, Json {
  version = 2
  fn upgrade(take old: OldConfig) -> Config { Config { timeout: Int(old.timeout) * 1000 } }
}

const old_config = OldConfig { timeout: 3 }
const new_config = Config { timeout: 3000 }

fn request_with<V: Owned>(take value: V) -> Request<V> {
  request_of(:accept(Proposal { ballot: Ballot { round: 2, proposer: 7 }, value, lineage: Map() }))
}

fn acceptor_with<V: Owned + Copy>(value: V) -> Acceptor<V> {
  acceptor_after([request_with(value).ask])
}

fn reply_with<V: Owned + Copy>(value: V) -> Reply<V> {
  var acceptor = acceptor_with(value)
  acceptor.handle(request_of<V>(:prepare(Ballot { round: 3, proposer: 7 })), _ => {})
}

// The new build has to upgrade the old value just once, and the old build mustn't guess at the new.
fn expect_kept<Old: Owned + Json + Bytes<Anywhere>, New: Owned + Equal + Json + Bytes<Anywhere>>(
  earlier: Old,
  later: New,
) {
  expect json.try_decode<New>(json.encode(earlier)) == later
  expect json.try_decode<New>(json.encode(later)) == later
  expect json.try_decode<Old>(json.encode(later)) is none

  expect json.decode_saved<New>(json.encode(earlier)) == later
  expect json.decode_saved<New>(json.encode(later)) == later
  expect json.decode_saved<Old>(json.encode(later)) fails

  expect bytes.try_decode<New>(bytes.encode(earlier)) == later
  expect bytes.try_decode<New>(bytes.encode(later)) == later
  expect bytes.try_decode<Old>(bytes.encode(later)) is none
}

test "a saved acceptor keeps its value's version" {
  earlier = acceptor_with(old_config)
  later = acceptor_with(new_config)
  expect load_json<Config>(storage.to_json(earlier)) == later
  expect load_json<Config>(storage.to_json(later)) == later
  expect load_json<OldConfig>(storage.to_json(later)) fails LoadError.unreadable

  expect load_bytes<Config>(storage.to_bytes(earlier)) == later
  expect load_bytes<Config>(storage.to_bytes(later)) == later
  expect load_bytes<OldConfig>(storage.to_bytes(later)) fails LoadError.unreadable
}

test "an acceptor from before registers had names has its value upgraded as it's brought over" {
  in_json = `{"id":1,"promised":{"round":2,"proposer":7},`
    + `"accepted":{"ballot":{"round":2,"proposer":7},"value":{"timeout":3},"lineage":[]}}`
  in_bytes = bytes.encode(json.decode_saved<OldAcceptor<OldConfig>>(in_json))
  expect storage.from_old_json<Acceptor<Config>>(in_json, 1, "config", three)
    == acceptor_with(new_config)
  expect storage.from_old_bytes<Acceptor<Config>>(in_bytes, 1, "config", three)
    == acceptor_with(new_config)

  wider = in_json.replace(`"timeout":3`, `"timeout":3,"retries":5`)
  expect storage.from_old_json<Acceptor<OldConfig>>(
    wider,
    1,
    "config",
    three,
  ) fails LoadError.damaged
}

test "a request keeps its value's version" {
  expect_kept(request_with(old_config), request_with(new_config))
}

test "a reply keeps its value's version" {
  expect_kept(reply_with(old_config), reply_with(new_config))
}

data Envelope<V: Owned> { requests: List<Request<V>> }

Envelope<V: Owned + Bytes<For>> is Bytes { is_saved = true }
Envelope<V: Owned + Json> is Json { is_saved = true }

test "a user's own message keeps the version too, if it says `is_saved`" {
  expect_kept(
    Envelope<OldConfig> { requests: [request_with(old_config)] },
    Envelope<Config> { requests: [request_with(new_config)] },
  )
}

// A later build added a field, and didn't raise the version.
data WiderConfig is Bytes, Json { timeout: u32, retries: Int = 0 }

// `json.decode` would skip the field, and the machine would pass the value on without it.
fn expect_refused<Old: Owned + Json + Bytes<Anywhere>, New: Owned + Json + Bytes<Anywhere>>(
  earlier: Old,
  later: New,
) {
  expect json.decode_saved<Old>(json.encode(earlier)) succeeds
  expect json.decode_saved<Old>(json.encode(later)) fails
  expect bytes.try_decode<Old>(bytes.encode(later)) is none
}

test "bytes and `json.decode_saved` refuse a value with a field that they'd drop" {
  wider = WiderConfig { timeout: 3, retries: 5 }
  expect_refused(request_with(old_config), request_with(wider))
  expect_refused(reply_with(old_config), reply_with(wider))
  expect load_json<OldConfig>(storage.to_json(acceptor_with(old_config))) succeeds
  expect load_json<OldConfig>(storage.to_json(acceptor_with(wider))) fails LoadError.unreadable
  expect load_bytes<OldConfig>(storage.to_bytes(acceptor_with(wider))) fails LoadError.unreadable
}
