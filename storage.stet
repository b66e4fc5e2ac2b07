// Writes and loads an acceptor, a proposer's round or a membership, with a checksum. Store the
// result exactly as it is. A load is told which acceptor to expect, and refuses any other, since a
// machine that started from another's state would have forgotten its own.

pub module

must only panic explicitly

import bytes { Anywhere, Bytes }
import json { Json }
import ./acceptor { Acceptor, SavedAcceptor }
import ./checksum
import ./register { AcceptorId, Membership, OldAcceptor, Quorums, Round, Setup }

// None of these means that the machine may start afresh.
pub type LoadError =
  // It isn't as this package wrote it. That includes state from before registers had names, until
  // it's brought over.
  | damaged
  // It's intact, but this build can't read it, perhaps because its value has a newer version.
  | unreadable
  // It's intact, but has another id, another register's name, or another membership or settings.
  | other_acceptor

pub LoadError is Shown {
  fn text(self) -> Text {
    match self {
      :damaged => "it's damaged, or is an earlier build's and hasn't been upgraded"
      :unreadable => "it's intact, but this build can't read it"
      :other_acceptor =>
        "it has another acceptor's id, register name, membership or quorum settings"
    }
  }
}

// In these, A is an `Acceptor<V>` whose value can be written in that format.
pub fn to_bytes<A: Storable of Bytes<Anywhere>>(acceptor: A) -> List<u8> {
  checksum.wrap_bytes(bytes.encode(acceptor.pack()))
}

pub fn to_json<A: Storable of Json>(acceptor: A) -> Text {
  checksum.wrap_json(json.encode(acceptor.pack()))
}

// These two load an acceptor of membership 1.
pub fn from_bytes<A: Storable of Bytes<Anywhere>>(
  saved: [u8],
  id: AcceptorId,
  name: Str,
  quorums: Quorums,
) -> A fails LoadError {
  from_bytes_in<A>(saved, id, name, Membership.first(quorums))
}

pub fn from_json<A: Storable of Json>(saved: [u8], id: AcceptorId, name: Str, quorums: Quorums) -> A
    fails LoadError {
  from_json_in<A>(saved, id, name, Membership.first(quorums))
}

pub fn from_bytes_in<A: Storable of Bytes<Anywhere>>(
  saved: [u8],
  id: AcceptorId,
  name: Str,
  membership: Membership,
) -> A fails LoadError {
  state = checksum.unwrap_bytes(saved) else fail :damaged
  packed = bytes.try_decode<A.Saved>(state) else fail :unreadable
  A.unpack(packed, id, Setup.in_membership(name, membership))
}

pub fn from_json_in<A: Storable of Json>(
  saved: [u8],
  id: AcceptorId,
  name: Str,
  membership: Membership,
) -> A fails LoadError {
  state = checksum.unwrap_json(saved) else fail :damaged
  packed = json.decode_saved<A.Saved>(state) catch _ { fail :unreadable }
  A.unpack(packed, id, Setup.in_membership(name, membership))
}

pub fn round_to_json(round: Round) -> Text { checksum.wrap_json(json.encode(round)) }

pub fn round_from_json(saved: [u8]) -> Round fails LoadError {
  state = checksum.unwrap_json(saved) else fail :damaged
  json.decode<Round>(state) catch _ { fail :unreadable }
}

pub fn membership_to_json(membership: Membership) -> Text {
  checksum.wrap_json(json.encode(membership))
}

pub fn membership_from_json(saved: [u8]) -> Membership fails LoadError {
  state = checksum.unwrap_json(saved) else fail :damaged
  json.decode_saved<Membership>(state) catch _ { fail :unreadable }
}

// The next three bring over what was saved before registers had names. That had no checksum, so
// they only notice damage that leaves it unreadable.
pub fn from_old_bytes<A: Storable of Bytes<Anywhere>>(
  saved: [u8],
  id: AcceptorId,
  name: Str,
  quorums: Quorums,
) -> A fails LoadError {
  earlier = bytes.try_decode<A.Old>(saved) else fail :damaged
  A.unpack_old(earlier, id, name, quorums)
}

pub fn from_old_json<A: Storable of Json>(
  saved: [u8],
  id: AcceptorId,
  name: Str,
  quorums: Quorums,
) -> A fails LoadError {
  earlier = json.decode_saved<A.Old>(saved) catch _ { fail :damaged }
  A.unpack_old(earlier, id, name, quorums)
}

// It takes a round from `bytes.encode` or `json.encode`. No number in JSON is also a round in
// bytes.
pub fn round_from_old(saved: [u8]) -> Round fails LoadError {
  bytes.try_decode<Round>(saved) else (json.decode<Round>(saved) catch _ { fail :damaged })
}

// This lets the calls above name the types that they encode without naming V. If they were generic
// in V, `stet add` and `stet publish` would count std's guards as theirs, and reject the package.
trait Storable: Owned {
  type Saved: Owned
  type Old: Owned
  pack(self) -> Self.Saved

  unpack(take packed: Self.Saved, id: AcceptorId, setup: Setup) -> Self fails LoadError

  unpack_old(earlier: Self.Old, id: AcceptorId, name: Str, quorums: Quorums) -> Self fails LoadError
}

pub Acceptor<V: Owned + Copy> is Storable {
  Saved = SavedAcceptor<V>
  Old = OldAcceptor<V>

  fn pack(self) -> SavedAcceptor<V> { @to_saved() }

  fn unpack(take packed: SavedAcceptor<V>, id: AcceptorId, setup: Setup) -> Acceptor<V>
      fails LoadError {
    checked_as(Acceptor.from_saved(packed), id, setup)
  }

  fn unpack_old(earlier: OldAcceptor<V>, id: AcceptorId, name: Str, quorums: Quorums) -> Acceptor<V>
      fails LoadError {
    checked_as(Acceptor.from_old(earlier, name, quorums), id, Setup(name, quorums))
  }
}

fn checked_as<V: Owned>(take acceptor: Acceptor<V>, id: AcceptorId, setup: Setup) -> Acceptor<V>
    fails LoadError {
  if acceptor.id != id or acceptor.setup != setup { fail :other_acceptor }
  acceptor
}
