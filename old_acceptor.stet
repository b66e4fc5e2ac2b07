// An acceptor as it was saved by builds from before registers had names. Don't change it.

import bytes { Bytes }
import json { Json }
import ./messages { Ballot, Proposal }
import ./quorums { AcceptorId }

// It can't handle requests until `Acceptor.from_old` has brought it over.
pub type OldAcceptor<V: Owned> {
  pub readonly id: AcceptorId,
  internal readonly promised: Ballot?,
  internal readonly accepted: Proposal<V>?,
}
  claim if @accepted is some(proposal) { @promised is some(ballot) and proposal.ballot <= ballot }

pub OldAcceptor<V: Owned + Bytes<For>> is Bytes { is_saved = true }
pub OldAcceptor<V: Owned + Json> is Json { is_saved = true }
