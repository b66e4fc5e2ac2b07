// Says which acceptors hold a register. A move takes it from one membership to the next.

must only panic explicitly

import bytes { Bytes }
import json { Json }
import ./quorums { Quorums }

pub type MembershipNumber = Int where it >= 1

// Each membership has its own acceptors, numbered from 0. The text is the user's, and may say where
// those are. Two memberships are only the same if all three parts are.
pub data Membership { number: MembershipNumber, quorums: Quorums, text: Text }
  where number > 1 or text.is_empty()

pub Membership is Bytes, Json { is_saved = true }

// The membership that a register begins in.
pub fn Membership.first(take quorums: Quorums) -> Membership {
  Membership { number: 1, quorums, text: "" }
}

// A membership that the register could move to from this one.
pub fn Membership.next(self, take quorums: Quorums, text: Str) -> Membership {
  number = @number.checked_add(1) else panic("no register has moved 2^63 times")
  Membership { number, quorums, text }
}
