// Writes and loads an acceptor. Each load is told which acceptor to expect, and refuses any other,
// since a machine that started from another's state would have forgotten its own.

part of acceptor

// These are private, so that nobody can save an acceptor without its checksum. `is_saved` records
// the version of the user's value, so that a later build can upgrade it.
Acceptor<V: Owned + Bytes<For>> is Bytes { is_saved = true }
Acceptor<V: Owned + Json> is Json { is_saved = true }

pub fn Acceptor.to_bytes<V: Owned + Bytes<Anywhere>>(self) -> List<u8> {
  checksum.wrap_bytes(bytes.encode(self))
}

pub fn Acceptor.to_json<V: Owned + Json>(self) -> Text { checksum.wrap_json(json.encode(self)) }

pub fn Acceptor.from_bytes<V: Owned + Bytes<Anywhere>>(
  saved: [u8],
  id: AcceptorId,
  name: Str,
  quorums: Quorums,
) -> Acceptor<V> fails LoadError {
  claim if succeeds { result.id == id and result.setup == Setup(name, quorums) }

  state = checksum.unwrap_bytes(saved) else fail :damaged
  acceptor = bytes.try_decode<Acceptor<V>>(state) else fail :unreadable
  acceptor.checked_as(id, name, quorums)
}

pub fn Acceptor.from_json<V: Owned + Json>(
  saved: [u8],
  id: AcceptorId,
  name: Str,
  quorums: Quorums,
) -> Acceptor<V> fails LoadError {
  claim if succeeds { result.id == id and result.setup == Setup(name, quorums) }

  state = checksum.unwrap_json(saved) else fail :damaged
  acceptor = json.decode_saved<Acceptor<V>>(state) catch _ { fail :unreadable }
  acceptor.checked_as(id, name, quorums)
}

// Brings over an acceptor that an earlier build saved. That didn't record the register's name or
// settings, so these have to be the ones that its proposers were using.
pub fn Acceptor.from_old<V: Owned + Copy>(
  saved: OldAcceptor<V>,
  name: Str,
  quorums: Quorums,
) -> Acceptor<V> {
  claim result.id == saved.id and result.setup == Setup(name, quorums)
  claim result.promised == saved.promised and identical(result.accepted, saved.accepted)

  setup = Setup(name, quorums)
  Acceptor { id: saved.id, setup, promised: saved.promised, accepted: saved.accepted }
}

// These two do the same from what an earlier build wrote. That had no checksum, so they only notice
// damage that leaves it unreadable.
pub fn Acceptor.from_old_bytes<V: Owned + Copy + Bytes<Anywhere>>(
  saved: [u8],
  id: AcceptorId,
  name: Str,
  quorums: Quorums,
) -> Acceptor<V> fails LoadError {
  earlier = bytes.try_decode<OldAcceptor<V>>(saved) else fail :damaged
  Acceptor.from_old(earlier, name, quorums).checked_as(id, name, quorums)
}

pub fn Acceptor.from_old_json<V: Owned + Copy + Json>(
  saved: [u8],
  id: AcceptorId,
  name: Str,
  quorums: Quorums,
) -> Acceptor<V> fails LoadError {
  earlier = json.decode_saved<OldAcceptor<V>>(saved) catch _ { fail :damaged }
  Acceptor.from_old(earlier, name, quorums).checked_as(id, name, quorums)
}

fn Acceptor.checked_as(take self, id: AcceptorId, name: Str, quorums: Quorums) -> Acceptor<V>
    fails LoadError {
  if @id != id or @setup != Setup(name, quorums) { fail :other_acceptor }
  self
}
