// Says which register and membership a machine or a message belongs to.

must only panic explicitly

import ./membership { Membership, MembershipNumber }
import ./quorums { Quorums, Settings }
import ./wire { WireSetup }

// A register's name, and the quorum settings, number and text of one of its memberships. An
// acceptor only answers a request that has the same.
pub data Setup { name: Text, settings: Settings, number: MembershipNumber = 1, text: Text = "" }

pub Setup is StandIn {
  is_lossless = true
  fn stand_in(self) -> WireSetup { WireSetup.of(self, none) }
  fn from_stand_in(take written: WireSetup) -> Setup? { written.unpack().0 }
}

// A message came from a machine with another setup.
pub type Mismatch =
  // Holds the name in the message. The rest may differ too.
  | other_name(Text)
  // Its membership has another number or text. Holds the number. Its settings may differ too.
  | other_membership(MembershipNumber)
  | other_settings

pub Mismatch is Shown {
  fn text(self) -> Text {
    match self {
      :other_name(name) => "the message is for a register with another name, \"{name}\""
      :other_membership(number) => "the message is for another membership, with the number {number}"
      :other_settings => "the message has other quorum settings"
    }
  }
}

// The setup of membership 1.
pub fn Setup.new(name: Str, quorums: Quorums) -> Setup {
  Setup { name, settings: quorums.settings() }
}

pub fn Setup.in_membership(name: Str, membership: Membership) -> Setup {
  Membership { number, quorums, text } = membership
  Setup { name, settings: quorums.settings(), number, text }
}

internal fn Setup.check_sender(self, sender: Setup) fails Mismatch {
  claim succeeds == (sender == self)
  claim (fails :other_name(_)) == (sender.name != @name)

  if sender.name != @name { fail :other_name(sender.name) }
  if sender.number != @number or sender.text != @text { fail :other_membership(sender.number) }
  if sender.settings != @settings { fail :other_settings }
}

// Whether these are two memberships of one register. It only has one membership 1, so other
// settings there are a mistake.
internal fn Setup.is_other_membership(self, other: Setup) -> Bool {
  other.name == @name and max(@number, other.number) > 1 and other != self
}
