// A register that a few machines agree on, with no leader and no log.

pub module

import ./quorums

pub type Quorums = quorums.Quorums
pub type QuorumError = quorums.QuorumError
