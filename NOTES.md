# Notes

## Open questions
- **Should a change that's outbid after its value was sent end as uncertain at once?** The spec allows
  it, but any two proposers at work would then leave their users guessing. Here the change goes on,
  finds out whether it took effect, and is only uncertain if the user gives up on it.
- **Can the acceptors or the quorum settings change?** The spec doesn't say, so they can't. Every
  proposer has to be given the same settings, and the package can't tell if one wasn't.

## Rules that must always hold
1. Committed changes form a single history, each building on the one before.
2. A change that begins after another was reported as committed builds on it.
3. No change is applied twice, however often it's retried.
4. A change that any acceptor might have accepted is never reported as unapplied.
5. Quorum settings are refused unless every prepare quorum overlaps every accept quorum.
6. Nothing is sent before what it depends on has been saved, so a crash breaks none of these rules.
