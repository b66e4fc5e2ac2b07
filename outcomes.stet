// What a proposer tells its user: what to do next, how a change ended, or why a call failed.

must only panic explicitly

import ./membership { Membership }
import ./messages { Request }
import ./quorums { AcceptorId }

// The value that a change was handed, and the one that it computed.
pub data Commit<V: Owned> { before: V, after: V }

pub type Outcome<V: Owned> =
  | committed(Commit<V>)
  // These two end a move. Each gives a membership to save, which the register has reached, and may
  // have left. Only earlier memberships' acceptors, and a loser's, may be erased.
  | move_committed(Membership)
  // Another move left the same membership, so this one never will. This is the winner.
  | lost(Membership)
  // The change hasn't taken effect, and never will.
  | unapplied
  // The change may have taken effect, or may still.
  | uncertain

// What the caller should do after a reply.
pub type Next<V: Owned> =
  | wait
  // Send this to every acceptor of the membership that it names.
  | send(Request<V>)
  // The register has moved, and the proposer is now on this membership. Save it, and then call
  // `retry`, with no pause, to go on with the change there.
  | moved(Membership)
  // A rival has a higher ballot. Call `retry` after a random pause, so that the two don't keep
  // outbidding each other. Go on passing in replies meanwhile, since this round may still succeed.
  | outbid
  // The change is over.
  | done(Outcome<V>)

pub type ProposerError = busy | idle | out_of_rounds | unknown_acceptor(AcceptorId) | not_next

pub ProposerError is Shown {
  fn text(self) -> Text {
    match self {
      :busy => "the proposer's last change hasn't ended"
      :idle => "the proposer has no change in progress"
      :out_of_rounds => "there's no higher round left to use"
      :unknown_acceptor(id) => "a reply came from acceptor {id}, which the quorums don't include"
      :not_next => "a move has to go to the membership after the proposer's"
    }
  }
}
