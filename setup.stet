// Says which register a machine or a message belongs to.

must only panic explicitly

import ./quorums { Quorums, Settings }

// A register's name and quorum settings. All of its machines have to have the same.
pub data Setup { name: Text, settings: Settings }

pub fn Setup.new(name: Str, quorums: Quorums) -> Setup {
  Setup { name, settings: quorums.settings() }
}
