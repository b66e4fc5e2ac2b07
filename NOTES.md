# Notes

## Open questions
None.

## Rules that must always hold
A plain read counts as a change in all of these.

1. Across any moves, committed changes form a single history, each building on the one before. A change
   that begins after another was reported as committed builds on it.
2. No change is applied twice, however often it's retried, and wherever the register moves meanwhile.
   One that commits with the value unaltered, as a compare-and-set does when it doesn't match, has no
   effect, whatever it computed in its other rounds.
3. A change that any acceptor might have accepted is never reported as unapplied.
4. A read never alters the value, though a new register's first read fixes its proposer's initial
   value as the register's. Being asked what it holds never makes an acceptor refuse a change or a move.
5. Quorum settings are refused unless every prepare quorum overlaps every accept quorum. They mean the
   same, and match and are refused by the same rules, however they were obtained and whichever build
   wrote them.
6. A message with another name, other settings or another membership never changes an acceptor or a
   proposer, and never counts as a vote.
7. Nothing is sent before what it depends on has been saved, so a crash breaks none of these rules.
8. State with a flipped bit, or cut short, never loads as something else.
9. A build reads the messages and saved acceptors of earlier builds as they were meant, with their
   groups in any order, and as membership 1 if they're from before memberships. The one exception is the
   builds from before registers had names. Their messages are refused, and their saved acceptors and
   rounds are only read by the separate calls that bring them over, losing nothing.
10. Only one move ever leaves a membership, so no two with the same number both commit a change.
11. A move keeps the value, and can't take effect until enough new acceptors have answered to make both
    of their quorums. Where no move has brought the register, nothing commits, and the initial value is
    never used.
12. Wherever a mover stops, other proposers' changes still commit, so long as both memberships can
    make their quorums.
13. A move's outcome, committed or lost, names a membership that the register has reached, and may have
    left. Erasing the earlier memberships' acceptors, and a loser's, never loses a committed change, and
    README.md allows no more than that.
14. The demo never replaces a lost machine with an empty one.
15. Whenever the demo's `move` exits with 0, the membership that it prints and saves holds the latest
    value. A `move` that's cut short at any point finishes when it's run again.

## Other rules
### Changes and reads
- A proposer makes one change, read or move at a time. Beginning another fails with `busy`, and `retry`
  and `give_up` fail with `idle` between them.
- A change only ends when it commits or the user gives up, even if it's outbid after its value was
  sent. If `change` or a retry's `save` fails, the failure is passed on and the change is still in
  progress.
- Once a change's value has been sent, giving up on it is `uncertain`, even if every acceptor refused
  it. A change that has only helped a move along is still `unapplied`.
- A round that's been `outbid` may still succeed. A refusal that comes between changes gets `wait`.
- Rounds skip numbers. A proposer bids 1 above the highest round that it knows of. Each time that it
  follows an outbid round with another, its later bids leap 16 times as far, up to 2^20, until it
  commits. That's how it gets past rivals that go on making changes while it pauses. A read that ends
  in one round trip has won no bid, so it keeps its leap, but one that's told of a move has won one.
- Rounds never wrap around. After the highest Int, beginning or retrying fails with `out_of_rounds`.
- Each retry of a plain read asks again what the acceptors hold, unless the read has sent a value or is
  taking one to a new membership. Where no move has brought the register, it only ever asks.
- An acceptor saves before every promise and acceptance, even if the request is a repeat.

### Moves
- A membership's acceptors and quorum settings are fixed. Two moves are the same if they go to the same
  membership.
- A proposer is only told of a membership, by `moved` or an outcome, once an accept quorum there has the
  value, and is then on that membership. So a rival is only `lost` once the winner's acceptors answer,
  and its own have to answer first.
- A proposer that's already on the membership after a move may still ask for that move or a rival, and
  is told how it ended. Any other number fails with `not_next`.
- A proposer may be handed any membership, even an earlier one, and handing it its own does nothing.
  During a move, one on which it couldn't have asked for that move fails with `not_next`.
- Giving up on a move is `uncertain` if the proposer, while asking for that move, has sent or found its
  proposal. It keeps each such membership in memory until it restarts.

### Messages
- A reply's name, membership and settings are checked first, and then a reply from an acceptor that
  doesn't exist fails with `unknown_acceptor`. A proposer's `other_settings` is only for membership 1.
  Later, other settings mean another membership.
- The number of acceptors is part of the settings, even with groups. A group that contains another
  still counts as one of the groups.
- Each message and saved acceptor carries the whole name, settings and membership text, so many groups
  or a long text make it larger. Each proposal also carries two numbers for every proposer id that has
  changed the value, or read it by a change, as a plain read may. So reuse ids, with their saved rounds.

### The demo
- Without a `membership` file, a run starts from membership 1. `move` goes on to a further membership
  once the last one is saved there. If that file is lost or behind, `move` asks again for the last
  membership that has an acceptor's file or is in `next-membership`, and brings the file back.
- `move` says `uncertain` if the move commits but it can't then read the value there. If it can't read
  the value beforehand, in either membership, and `next-membership` doesn't have that move, it doesn't
  ask for it, and says `unapplied`.
- `move` only makes a membership's acceptors once, and records that in `next-membership`. Without that
  record, it only makes them if it has read the value, no old acceptor holds a move to them, and none of
  their files has been used. A damaged record stops `move` before it changes any file.
- `init` also refuses if a move has left files, or any file's name begins with `m` and has `-acceptor-`
  in it.
- `upgrade` names each file that's missing, unreadable or another acceptor's, leaves it as it is, brings
  over the rest and exits with 1. After a move, it skips the acceptors.
