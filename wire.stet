// The form in which a setup is written, in a message or a saved acceptor.
//
// Whatever a build from before memberships could have written is written just as it was, so that
// machines can be upgraded one at a time. Such a build has to refuse all the rest. New fields would
// do neither, since bytes always name every field, and `json.decode` skips one that it doesn't
// know. A new case does both. A setup's only variants are its quorum rules, so what's new goes in a
// case of the prepare rule.

must only panic explicitly

import ./membership { Membership, MembershipNumber }
import ./quorums { Group, Rule, Settings }
import ./setup { Setup }

pub data WireSetup { name: Text, settings: WireSettings }
pub data WireSettings { acceptor_count: Size, prepare: WireRule, accept: Rule }
pub type WireRule = at_least(Size) | one_of(List<Group>) | extended(Extension)

// The real prepare rule, and the rest of the setup. Only a saved acceptor has a `next`.
pub data Extension { rule: Rule, number: MembershipNumber, text: Text, next: Membership? }

pub fn WireSetup.of(setup: Setup, next: Membership?) -> WireSetup {
  Settings { acceptor_count, prepare: rule, accept } = setup.settings
  prepare: WireRule = if setup.number == 1 and setup.text.is_empty() and next is none {
    match rule {
      :at_least(size) => :at_least(size)
      :one_of(groups) => :one_of(groups)
    }
  } else {
    :extended(Extension { rule, number: setup.number, text: setup.text, next })
  }

  WireSetup { name: setup.name, settings: WireSettings { acceptor_count, prepare, accept } }
}

// Gives back what `of` was given. Groups that were written in another order are put in the usual
// one.
pub fn WireSetup.unpack(take self) -> (Setup, Membership?) {
  WireSetup { name, settings: WireSettings { acceptor_count, prepare, accept } } = take self
  Extension { rule, number, text, next } = match take prepare {
    :at_least(size) => Extension { rule: :at_least(size), number: 1, text: "", next: none }
    :one_of(groups) => Extension { rule: :one_of(groups), number: 1, text: "", next: none }
    :extended(extension) => extension
  }

  // allow(slow-guard): reading the groups has taken longer.
  settings = Settings { acceptor_count, prepare: rule.sorted(), accept: accept.sorted() }
  (Setup { name, settings, number, text }, next)
}
