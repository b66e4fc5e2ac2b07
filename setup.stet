// Says which register a machine or a message belongs to.

must only panic explicitly

import ./quorums { Quorums, Settings }

// A register's name and quorum settings. All of its machines have to have the same.
pub data Setup { name: Text, settings: Settings }

// A message came from a machine with another setup.
pub type Mismatch =
  // Holds the name in the message. Its settings may differ too.
  | other_name(Text)
  | other_settings

pub Mismatch is Shown {
  fn text(self) -> Text {
    match self {
      :other_name(name) => "the message is for a register with another name, \"{name}\""
      :other_settings => "the message has other quorum settings"
    }
  }
}

pub fn Setup.new(name: Str, quorums: Quorums) -> Setup {
  Setup { name, settings: quorums.settings() }
}

internal fn Setup.check_sender(self, sender: Setup) fails Mismatch {
  claim succeeds == (sender == self)
  claim (fails :other_name(_)) == (sender.name != @name)

  if sender.name != @name { fail :other_name(sender.name) }
  if sender.settings != @settings { fail :other_settings }
}
