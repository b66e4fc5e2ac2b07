import bytes { Anywhere, Bytes }
import json { Json }
import register { Acceptor, AcceptorId, Ask, Membership, Quorums, Request, Setup }
import register/storage

// Most tests have one register, named "config", with these quorums.
pub const three = Quorums.majority(3) catch _ { panic("3 is fine") }

// Four acceptors in a square, which prepares with a row and accepts with a column.
pub const grid = Quorums.of_groups(4, prepare: [[0, 1], [2, 3]], accept: [[0, 2], [1, 3]]) catch _ {
  panic("each row meets each column")
}

pub const first = Membership.first(three)
pub const second = first.next(three, "d,e,f")

// What a test's `save` fails with, and what its `change` does.
pub data DiskFull {}
pub data Declined {}

pub fn new_acceptor<V: Owned>(id: AcceptorId) -> Acceptor<V> { Acceptor.new(id, "config", three) }

pub fn request_of<V: Owned>(take ask: Ask<V>) -> Request<V> {
  Request { setup: Setup("config", three), ask }
}

// Acceptor 1, once it has handled these.
pub fn acceptor_after<V: Owned + Copy>(asks: [Ask<V>]) -> Acceptor<V> {
  var acceptor = new_acceptor<V>(1)
  for ask in asks {
    _ = acceptor.handle(request_of(ask), _ => {})
  }

  acceptor
}

// These two load what acceptor 1 has saved.
pub fn load_bytes<V: Owned + Copy + Bytes<Anywhere>>(saved: [u8]) -> Acceptor<V> {
  storage.from_bytes(saved, 1, "config", three)
}

pub fn load_json<V: Owned + Copy + Json>(saved: [u8]) -> Acceptor<V> {
  storage.from_json(saved, 1, "config", three)
}

// Which acceptors README.md's sample keeps, once a move's outcome has named this membership.
// erasing.tests checks that the two are the same.
pub fn is_kept<V: Owned>(acceptor: Acceptor<V>, membership: Membership) -> Bool {
  acceptor.setup.number >= membership.number
}
