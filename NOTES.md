# Notes

## Open questions
- **Should a change that's outbid after its value was sent end as uncertain at once?** The spec allows
  it, but any two proposers at work would then leave their users guessing. Here the change goes on,
  finds out whether it took effect, and is only uncertain if the user gives up on it.
- **Can the acceptors or the quorum settings change?** The spec doesn't say, so they can't.
- **Should the package catch a machine that's set up wrongly?** Today it trusts its user, and each of
  these can lose a committed change with no error. Catching them would change what's sent or saved.
  - Two proposers have different quorum settings, or a message reaches another register's acceptor.
    Each message could carry the register's name and settings.
  - Two proposers share an id. Each run could add a random number to its ballots.
  - An acceptor has lost its file, which the demo takes for a first run. Making a new acceptor could
    be a separate step for an operator.
  - A saved acceptor is damaged but can still be read. It could have a checksum.
  - A user's own type holds a message and lacks `is_saved = true`, so an old value skips `upgrade`.
    The value could be sent already encoded.
- **Does anyone already run this package with a value whose type has `version = 2` or more?** Messages,
  and acceptors saved as bytes, used not to record the value's version. Those are now read as version
  1, so such a user would have to stop every machine to upgrade, and convert any such files. Nothing
  changes for a value that has only had one version.

## Rules that must always hold
1. Committed changes form a single history, each building on the one before.
2. A change that begins after another was reported as committed builds on it.
3. No change is applied twice, however often it's retried.
4. A change that any acceptor might have accepted is never reported as unapplied.
5. Quorum settings are refused unless every prepare quorum overlaps every accept quorum.
6. Nothing is sent before what it depends on has been saved, so a crash breaks none of these rules.
7. A build reads the messages and saved acceptors of earlier builds as they were meant.
8. A change that commits with the value unaltered, as a compare-and-set does when it doesn't match,
   has no effect, whatever it computed in its other rounds.

## Other rules
- A proposer makes one change at a time. `begin` fails with `busy` during one, and `retry` and
  `give_up` fail with `idle` outside one.
- A change only ends when it commits or the user gives up. If `change` or a retry's `save` fails, the
  failure is passed on and the change is still in progress.
- Once a change's value has been sent, giving up on it is `uncertain`, even if every acceptor refused
  it or it was only a read.
- `outbid` is reported at most once in a round, and that round may still succeed. A refusal that comes
  between changes gets `wait`, and the next change outbids it.
- Rounds skip numbers. A proposer bids 1 above the highest round that it knows of. Each time that it
  follows an outbid round with another, its later bids leap 16 times as far, up to 2^20, until it
  commits. That's how it gets past rivals that go on making changes while it pauses.
- An acceptor saves before every reply but a refusal, even if the request is a repeat.
- Quorum settings are also refused if a round could never finish, or a group names an acceptor that
  doesn't exist. A reply from such an acceptor fails with `unknown_acceptor`.
- Each proposal carries two numbers for every proposer id that has changed or even read the value. So
  reuse ids, with their saved rounds, and don't make a new one for each run.
- Rounds never wrap around. After the highest Int, `begin` and `retry` fail with `out_of_rounds`.
