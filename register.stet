// A register that a few machines agree on, with no leader and no log. Its machines save their
// state with storage.stet.

pub module

import ./acceptor
import ./membership
import ./messages
import ./old_acceptor
import ./outcomes
import ./proposer
import ./quorums
import ./setup

pub type Quorums = quorums.Quorums
pub type QuorumError = quorums.QuorumError
pub type Membership = membership.Membership
pub type MembershipNumber = membership.MembershipNumber
pub type Setup = setup.Setup
pub type Mismatch = setup.Mismatch
pub type Settings = quorums.Settings
pub type Rule = quorums.Rule

pub type Acceptor<V> = acceptor.Acceptor<V>
pub type OldAcceptor<V> = old_acceptor.OldAcceptor<V>
pub type AcceptorId = quorums.AcceptorId

pub type Proposer<V> = proposer.Proposer<V>
pub type ProposerId = messages.ProposerId
pub type ProposerError = outcomes.ProposerError
pub type Next<V> = outcomes.Next<V>
pub type Outcome<V> = outcomes.Outcome<V>
pub type Commit<V> = outcomes.Commit<V>

pub type Request<V> = messages.Request<V>
pub type Ask<V> = messages.Ask<V>
pub type Reply<V> = messages.Reply<V>
pub type Answer<V> = messages.Answer<V>
pub type Proposal<V> = messages.Proposal<V>
pub type Ballot = messages.Ballot
pub type Round = messages.Round
