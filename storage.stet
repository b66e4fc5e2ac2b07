// Writes and loads a proposer's round, and says why saved state of any kind wasn't loaded.

must only panic explicitly

import bytes
import json
import ./checksum
import ./messages { Round }

// None of these means that the machine may start afresh.
pub type LoadError =
  // It isn't as this package wrote it. That includes an earlier build's, until it's brought over.
  | damaged
  // It's intact, but this build can't read it, perhaps because its value has a newer version.
  | unreadable
  // It's intact, but has another id, another register's name or other quorum settings.
  | other_acceptor

pub LoadError is Shown {
  fn text(self) -> Text {
    match self {
      :damaged => "it's damaged, or is an earlier build's and hasn't been upgraded"
      :unreadable => "it's intact, but this build can't read it"
      :other_acceptor => "it has another acceptor's id, register name or quorum settings"
    }
  }
}

pub fn round_to_json(round: Round) -> Text { checksum.wrap_json(json.encode(round)) }

pub fn round_from_json(saved: [u8]) -> Round fails LoadError {
  state = checksum.unwrap_json(saved) else fail :damaged
  json.decode<Round>(state) catch _ { fail :unreadable }
}

// No number in JSON is also a round in bytes, so the two can't be mixed up.
pub fn round_from_old(saved: [u8]) -> Round fails LoadError {
  bytes.try_decode<Round>(saved) else (json.decode<Round>(saved) catch _ { fail :damaged })
}
