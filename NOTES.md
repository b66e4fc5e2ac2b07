# Notes

## Open questions
None.

## Rules that must always hold
1. Across any moves, committed changes form a single history, each building on the one before.
2. A change that begins after another was reported as committed builds on it, in any membership.
3. No change is applied twice, however often it's retried, and wherever the register moves meanwhile.
4. A change that any acceptor might have accepted is never reported as unapplied.
5. Quorum settings are refused unless every prepare quorum overlaps every accept quorum. They mean the
   same, and match and are refused by the same rules, however they were obtained.
6. Nothing is sent before what it depends on has been saved, so a crash breaks none of these rules.
7. A build reads the messages and saved acceptors of earlier builds as they were meant, which is as
   membership 1 if they're from before memberships. The one exception is the builds from before
   registers had names. Their messages are refused, and their saved acceptors and rounds are only read
   by the separate calls that bring them over, losing nothing. Groups may have been written in any
   order, but a membership whose settings break the rules is refused, whichever build wrote it.
8. A change that commits with the value unaltered, as a compare-and-set does when it doesn't match,
   has no effect, whatever it computed in its other rounds.
9. A message with another name, other settings or another membership never changes an acceptor or a
   proposer, and never counts as a vote.
10. State with a flipped bit, or cut short, never loads as something else.
11. The demo never replaces a lost machine with an empty one.
12. Erasing only what README.md allows never loses a committed change. A move's outcome, committed or
    lost, names a membership that the register has reached, and may have left. Only earlier
    memberships' acceptors, and a loser's, may be erased.
13. Only one move ever leaves a membership, so no two with the same number both commit a change.
14. A move keeps the value. Where no move has brought the register, nothing commits, and the initial
    value is never used.
15. A move can't take effect until enough new acceptors have answered to make both of their quorums.
16. Wherever a mover stops, other proposers' changes still commit, so long as both memberships can
    make their quorums.
17. A read never alters the value, though a new register's first read fixes its proposer's initial
    value as the register's. A plain read counts as a change in all of the rules above.
18. Being asked what it holds never makes an acceptor refuse a change or a move.
19. Whenever the demo's `move` exits with 0, the membership that it prints and saves holds the latest
    value. A `move` that's cut short at any point finishes when it's run again.

## Other rules
- A proposer makes one change at a time. `begin` fails with `busy` during one, and `retry` and
  `give_up` fail with `idle` outside one.
- A change only ends when it commits or the user gives up, even if it's outbid after its value was
  sent. If `change` or a retry's `save` fails, the failure is passed on and the change is still in
  progress.
- A membership's acceptors and quorum settings are fixed. Two memberships are the same if their
  numbers, settings and texts all are, and two moves are the same if they go to the same membership.
- A move counts as a proposer's one change. It has no value to report, so it commits with its own
  outcome, `move_committed`. After that or `lost`, the proposer is on the membership that it gives.
- A proposer is only told of a membership, by `moved` or an outcome, once an accept quorum there has the
  value. So a rival is only `lost` once the winner's acceptors answer, and its own have to answer first.
- A proposer that's already on the membership after a move may still ask for that move or a rival, and
  is told how it ended. Any other number fails with `not_next`, as does handing a mover a membership on
  which it couldn't have asked.
- A proposer may be handed any membership, even an earlier one. Handing it its own does nothing.
- A proposer's `other_settings` is only for membership 1. Later, other settings mean another membership.
- A move's `unapplied` only speaks for that request. A proposer that knows that the same move has got
  further says `uncertain`. It knows if, while asking for that move, it has sent or found its proposal.
  It keeps each such membership in memory until it restarts, whatever else it asks for meanwhile.
- A change that has only helped a move along is still `unapplied` if it's given up.
- Once a change's value has been sent, giving up on it is `uncertain`, even if every acceptor refused
  it or it was only a read.
- A plain read decides as soon as the answers make both quorums, and doesn't wait to see whether the
  rest agree. Each retry asks again what the acceptors hold, unless the read has sent a value or is
  taking one to a new membership. Where no move has brought the register, it only ever asks.
- A plain read only ends in one round trip if an accept quorum holds the latest proposal among the
  answers. Otherwise, or if the register has no value yet, it goes on as a change that alters nothing.
- `outbid` is reported at most once in a round, and that round may still succeed. A refusal that comes
  between changes gets `wait`, and the next change outbids it.
- Rounds skip numbers. A proposer bids 1 above the highest round that it knows of. Each time that it
  follows an outbid round with another, its later bids leap 16 times as far, up to 2^20, until it
  commits. That's how it gets past rivals that go on making changes while it pauses. A read that ends
  in one round trip has won no bid, so it leaves the leap as it is. One that's told of a move has.
- An acceptor saves before every promise and acceptance, even if the request is a repeat.
- Quorum settings are also refused if a round could never finish, or a group names an acceptor that
  doesn't exist. A reply from such an acceptor fails with `unknown_acceptor`.
- Each proposal carries two numbers for every proposer id that has changed the value, or read it
  by a change, as a plain read may. So reuse ids, with their saved rounds, and don't make a new one for
  each run.
- Rounds never wrap around. After the highest Int, `begin` and `retry` fail with `out_of_rounds`.
- The number of acceptors is part of the settings, even with groups. A group that contains another
  still counts as one of the groups. A reply's name, membership and settings are checked before its acceptor's id.
- Each message and saved acceptor carries the whole name, settings and membership text, so many groups
  or a long text make it larger.
- The demo's `upgrade` names each file that's missing, unreadable or another acceptor's, leaves it as
  it is, brings over the rest and exits with 1.
- The demo's `move` goes on to a further membership once the last one is saved in its `membership` file.
  Without that file, a run starts from membership 1. If it's lost or behind, `move` asks again for the
  last membership that has an acceptor's file or is in `next-membership`, and brings the file back.
- The demo's `move` says `uncertain` if the move commits but it can't then read the value there. If it
  can't read the value beforehand, and `next-membership` doesn't have that move, it doesn't ask for it,
  and says `unapplied`.
- The demo's `move` only makes a membership's acceptors once, and records that in `next-membership`. If
  two of them are lost after that, the move can't commit. Without that record, it only makes them if it
  has read the value, no old acceptor holds a move to them, and none of their files has been used.
- The demo's `init` also refuses if a move has left files, and `upgrade` skips the acceptors after a move.
- After an `init` that was cut short, `init` refuses and a run fails. Nothing has been committed, so
  remove its files and run it again.
