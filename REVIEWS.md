# Reviews

## 2027-01-07, of a3462b1
I found four bugs: two in the demo's `move`, and two smaller ones in the package. I found none in
ordinary changes or plain reads.

**What I tried.** In the demo: four runs at once, 150 runs and moves under a kill timer of 1 to 30 ms,
and files that were lost, cut short, linked or put back from a backup. In the package, through tests
that aren't committed: rival moves that are given up and asked for again, quorums read from JSON, odd
values in both formats (NaN, infinity, the lowest Int, none, control characters, deep JSON), generated
messages through `json.decode_saved`, polling with an acceptor that can't save, 10,001 acceptors and
5,000 proposer ids. Those last two each took under a second.

### Bugs, worst first
The demo's files are in tmp/demo.

**1. The demo's `move` makes lost acceptors again, and committed changes vanish with no warning.**
- Input: `init`, a run, `move`, and two more runs. The last ends with 7 workers. Keep the first
  acceptors' files, and remove `m2-acceptor-*`, `membership` and `next-membership`, which are all the
  files that the move made. Then `move`, and a run.
- Right answer: nothing commits, as when `next-membership` survives. NOTES.md's rule 11 says that the
  demo never replaces a lost machine with an empty one, and rules 1 and 2 rule out going back. The
  first acceptors still hold the move to membership 2.
- What it did: `move` made three empty acceptors, printed "committed, with membership 2" and exited
  with 0. The run began "Ann adds a worker: committed, with primary lima and 4 workers", and logged
  nothing.

**2. After two moves, the demo's `move` doesn't bring back a lost `membership` file, and may report a
move that it didn't make.**
- Input A: `init`, a run, `move`, remove `acceptor-*`, `move`, and remove `m2-acceptor-*`, all as
  README.md allows. Then remove `membership`, and run `move`.
- Right answer: the file comes back with membership 3, whose acceptors are intact. NOTES.md says that
  without that file, "`move` brings the file back".
- What it did: `move` printed "unapplied" and exited with 1, each time. Every change in a run was
  unapplied too, so no command could reach the value.
- Input B: `init`, a run, `move`, `move` and a run, keeping every acceptor's file. Then remove
  `membership`, and run `move`.
- Right answer: it names the membership that holds the register, which is 3 or a new one, or it fails.
  README.md says that after an exit with 0, the old acceptors' files can be removed.
- What it did: it printed "committed, with membership 2", saved that and exited with 0, though the
  register was still in membership 3. Removing all but membership 2's acceptors then destroyed the
  latest value, and every later change was unapplied.

**3. A move is `unapplied` though this proposer has sent its proposal, if it asked for a rival since.**
- Input: a majority of three holds "A". Proposer 1 asks for a move to membership 2 with the text "a".
  Only old acceptor 2 gets its `accept_move`, and giving up is `uncertain`. It asks for a move to "b",
  which acceptors 0 and 1 promise. That `accept_move` is lost, and giving up is `uncertain`. With no
  restart, it asks for "a" again, hears nothing and gives up.
- Right answer: `uncertain`, as it is without the move to "b". NOTES.md says that a proposer knows that
  a move has got further "if, while asking for that move, it has sent or found its proposal".
- What it did: `unapplied`. With acceptor 0 down, proposer 2's next change then took the register to
  "a". A user who had erased those acceptors would have stranded it, though README.md does warn that a
  later `unapplied` doesn't undo an `uncertain`.

**4. Quorums that are read from JSON, as from a settings file, don't follow the rules for quorums.**
- Input: `json.decode<Quorums>` of
  `{"acceptor_count":4,"prepare":{"one_of":[[2,3],[0,1]]},"accept":{"one_of":[[0,2],[1,3]]}}` for a
  proposer, and `Quorums.of_groups` of those very lists for an acceptor.
- Right answer: they match, since README.md says that groups match whatever their order.
- What it did: `handle` failed with `other_settings`.
- With three acceptors, it also read `{"one_of":[[7]]}` for both rounds, `{"one_of":[]}` to prepare,
  and `{"at_least":4}` to prepare. NOTES.md says that settings are refused if a round could never finish
  or a group names an acceptor that doesn't exist. Settings that don't overlap were refused.

### For the owner to decide
README.md or NOTES.md allows each of these, but they could hurt a user.
- **One acceptor with a full disk makes polls cost a change again.** It goes on answering with its old
  value and never catches up, and a read doesn't wait for the third answer. When it answered first, 100
  reads of 100 went on as a change, with 4 saves each. In the scene of tests/polling.tests, the writer
  then committed 120 of 175 changes, where it otherwise commits them all.
- **A poller that restarts with `saved_round: 0` can read a stale value.** It breaks a stated rule, but
  a machine that only reads is the likeliest to skip saving. Late answers to its earlier read gave "A"
  after "AB" had been committed.
- **An acceptor's backup loads with no warning.** With two acceptors' files put back from one run
  earlier, and the third lost, the demo added a worker to 3 when 5 had been committed.
- **A value that can't be read back can still be saved and committed.** With a `json.Tree` 101 levels
  deep in the value, and acceptors in the proposer's process, the change committed. The saved acceptor
  was then `unreadable`, in bytes and in JSON. At 100 levels it loads.
- **A move can be `unapplied` for a proposer that has already been told of it.** Proposer 2 got
  `moved` to membership 2, committed a change there, asked for that move and gave up. That fits
  NOTES.md, but the ticket says that a proposer that knows that the move has got further says uncertain.

## 2027-01-07, of 2b3d97f
I found no new bug. The code hasn't changed since the review above, so its four still stand.

**What I tried,** mostly from a separate program that took the package by `stet add`.
- README.md's three samples, as they're written.
- 20,000 random histories of changes, plain reads and rival moves, with random sizes or groups in each
  membership, lost and repeated messages, restarts and handed memberships. None forked, read a stale
  value or gave a false outcome, and once the faults stopped, every request ended.
- Real earlier builds. 2,000 histories had machines of 71c43f3, d52a7cc and this build in one register,
  in bytes and in JSON. The demo's files went from 38fdc1c to this build, and to and from those two.
- A value's version when its messages are in a list, a tuple or a JSON object. Values with times, Sets,
  tuple keys, empty records or 40 MB of text, and the lowest and highest proposer ids.
- Every old round below 3,000,000, in both formats, and 6,435 groups, which take 0.5 s to make or load.
- The scene of tests/polling.tests with up to 100 pollers, more jitter, and a distant acceptor.
- In the demo: 300 moves, a half-done upgrade and then a move, and folders in place of its files.

### For the owner to decide
The documents or the tests allow each of these, but they could hurt a user. The worst is first.
- **`move_committed` may name a membership that the register has left.** Proposer 1's move to
  membership 2 was `uncertain`. Proposer 2 finished it, moved on to 3 and committed "ABC". Proposer 1
  asked again, as README.md says to, and got `move_committed` with 2, of which README.md says "The
  register is there". The `retain` in README.md's sample, which keeps only that number's acceptors,
  then erased membership 3. "ABC" was lost, and both proposers' next changes were `unapplied`.
- **A poller's `initial` can become the value.** In a new register, the writer had `initial: "oslo"` and
  a machine that only reads had `""`. With no poll, adding "+A" committed "oslo" to "oslo+A". After one
  poll, it committed "" to "+A". NOTES.md means this, but README.md says that a read never alters the
  value, and never says that a poller needs the real initial one.
- **A few more pollers keep a move from committing in four rounds.** In the scene of
  tests/polling.tests, over seeds 0 to 49, the first request for a move committed 45 times with five
  pollers, 17 times with ten, and never with twenty. The rest were `uncertain`. Asking again finished 47
  of those 50 with twenty pollers, and none with 100. With twenty, 315 of 8,653 polls ran out of rounds
  too. Ordinary changes all committed, even with 100.
- **The demo's `upgrade` gives a damaged value a good checksum.** After one run of 38fdc1c's demo, I
  changed `lima` to `lama` in acceptor-0. `upgrade` exited with 0, and the next run committed primary
  "lama", though the other two acceptors held "lima" under the same ballot.
- **In the demo, one failed move can block every later one.** A `move` with two old acceptors down was
  `unapplied`. I brought them back, and removed `m2-acceptor-0` and `m2-acceptor-1`, which had never
  held a value. Each `move` after that was `unapplied`, since it only ever asks for that membership.
- **The demo can't replace a lost proposer.** Without `proposer-2`, every run fails, even after a
  `move`, and `init` refuses. That's just how an `init` that was cut short looks, for which NOTES.md says
  to remove the files. Here, that would destroy committed changes.
- **A value of a recursive type can't be saved.** With `data Node { name: Text, kids: List<Node> }`,
  `storage.to_bytes` and `to_json` don't compile, and there's no other way to write an acceptor.
  README.md doesn't mention that limit.
