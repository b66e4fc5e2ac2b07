# register
This Stet package lets a few machines agree on one small value, such as a configuration, with no leader
and no log. Any machine can change the value or read it, and that goes on working while some of the
others are down.

The value is held by *acceptors*, usually three or five, and it's changed through *proposers*. Each
change takes two rounds of Paxos, in the style of CASPaxos, and each round needs replies from a *quorum*
of the acceptors, which is usually a majority. The package does no I/O. You carry its messages, save
what it hands you, and keep the time.

The first four sections are enough to start with. After them come [polling](#polling-the-value),
[moving to new acceptors](#moving-to-new-acceptors), [limits](#limits), a [reference](#reference),
[upgrading](#upgrading) and [the proofs and tests in full](#the-proofs-and-tests-in-full).

## Making a change
Add the package to your project with `stet add PATH/TO/register acme/register`, under any scope that you
like. This program runs three acceptors and a proposer in one process, and adds 1 to a counter.

```stet
import acme/register { Acceptor, Proposer, Quorums, Request }
import acme/register/storage

// A real machine has to write the state to stable storage here.
fn save(machine: Str, state: [u8]) { Console.print("{machine} saves {state.size} bytes") }

fn main() {
  // Only a machine's first run makes it like this. Every later one loads what it saved.
  quorums = Quorums.majority(3)
  var acceptors = List.filled_by(3, id => Acceptor<Int>.new(id, "visits", quorums))
  var proposer = Proposer.new(id: 1, "visits", quorums, initial: 0, saved_round: 0)

  prepare = proposer.begin(round => save("proposer 1", storage.round_to_json(round)))
  var requests: List<Request<Int>> = [prepare]
  while requests.pop() is some(request) {
    for edit acceptor in acceptors {
      reply = acceptor.handle(request, next => save("acceptor {next.id}", storage.to_bytes(next)))
      match proposer.receive(reply, count => count + 1) {
        :wait | :outbid => {}
        :send(accept) => requests.push(accept)
        :done(:committed(commit)) => Console.print("{commit.before} became {commit.after}")
        :moved(_) | :done(_) => {}  // See "Moving to new acceptors".
      }
    }
  }
}
```

It prints:

```text
proposer 1 saves 46 bytes
acceptor 0 saves 58 bytes
acceptor 1 saves 58 bytes
acceptor 2 saves 58 bytes
acceptor 0 saves 75 bytes
acceptor 1 saves 75 bytes
0 became 1
acceptor 2 saves 75 bytes
```

The proposer's `begin` returns a request, which you send to every acceptor. An acceptor's `handle`
returns a reply, which you pass to the proposer's `receive`. Once a quorum has replied, `receive` hands
the current value to your function, and gives you a second request, to accept the result. Once a quorum
has accepted that, the change is done.

On a real network, replies may stop coming, or `receive` may say that a rival has `outbid` you. Then
call `retry` after a random pause that doubles each time, or call `give_up`. A change ends in one of
three ways:

| Outcome | What it means |
|-|-|
| `committed(commit)` | The change took effect once, and turned `commit.before` into `commit.after`. |
| `unapplied` | Its value was never sent, so it's safe to make the change again. |
| `uncertain` | Its value was sent, and may have taken effect or may still. So may a change whose proposer crashed. |

`retry` never applies a change twice, but a new `begin` after `uncertain` can. Your function may run in
each round, on a value that isn't committed yet, so it should only compute. Act on the outcome. For a
compare-and-set, return what you're handed when the comparison fails, and look at `commit.before`.

## What you have to do
The package can't check these, and breaking one can lose a committed change with no error.
- **Make each `save` durable before it returns.** One that fails may still take effect, but it mustn't
  land over a later save, as a timed-out write to a remote store could.
- **Restart each machine from what it saved last,** and never from a backup. Load the acceptor, and
  pass the loaded round to `Proposer.new`. A machine whose state is missing or doesn't load mustn't
  rejoin under its old id.
- **Give every proposer its own id and its own saved round,** even if it only reads. A saved round is a
  bare number, so a proposer that's given another's believes it, and could use a ballot twice.
- **Give each register its own name,** so that its machines refuse another register's messages. Only
  make its first acceptors once.
- **Don't let messages be forged or damaged.** They may be lost, late, repeated or reordered, so you can
  send a request again.

## What's proved and what's only tested
If you do those things, it's proved that however messages are lost and machines crash:
- Committed changes form a single history, and a change or a read that begins after a commit was
  reported builds on it.
- No change is applied twice, and one that's reported as unapplied never takes effect.
- Quorum settings are refused unless every prepare quorum overlaps every accept quorum.

It's only tested that changes, reads and moves do commit once the faults stop, and that earlier builds'
messages and files are read correctly. Most of the demo is only tested too. The proofs are checked for
one type of value, a list of numbers. [The last section](#the-proofs-and-tests-in-full) has the whole of
both lists, and says where the proofs stop.

## The demo
Start a real program from [demo/main.stet](demo/main.stet), which adds files, restarts, retries and
outages. It keeps its files in tmp/demo.

| Command | What it does |
|-|-|
| `stet run demo/main.stet -- init` | Makes every machine's first file. It refuses if any exists. |
| `stet run demo/main.stet` | Makes four changes and a read. An acceptor whose file is missing, damaged or another's is logged and stays down. If a proposer's is missing or damaged, or the membership's is damaged, the run fails before any change. |
| `stet run demo/main.stet -- move` | Moves the register to three new acceptors, and prints the outcome. It exits with 0 if that's committed and it has read the latest value there, and then earlier memberships' acceptors' files can be removed. If it's cut short, or the `membership` file is lost, run it again, and it finishes the last move. It logs a lost acceptor as down, and doesn't make it again. |
| `stet run demo/main.stet -- upgrade` | Brings over the files of a build without names. It's safe to run again. |

## Polling the value
`begin_read` begins a *plain read*, which asks every acceptor what it holds. They answer without saving
or promising, so asking outbids nobody. Once the answers make both quorums, the read commits, with the
value as both `before` and `after`. It's never stale.

Carry its messages, retry it and give up on it as for a change, as the sample in the next section does.
It's the proposer's one change, it saves a round, and it follows a move. `receive` never calls your
function. Giving up while it's asking is `unapplied`, and a read never alters the value, however it
ends. A change that returns what it's handed reads too, at a change's cost.

**A machine that only reads needs the real `initial` too.** If its poll is the first thing that a new
register gets, its `initial` becomes the register's value, and every change builds on that.

A read costs more in these cases:
- **The value isn't settled.** Unless an accept quorum of the answers have the latest proposal, a later
  change could pass it over. That happens in the middle of a change, or if an acceptor has missed one.
  The read then goes on as a change that alters nothing, so it may outbid a writer or be outbid, and
  giving up after it has sent the value is `uncertain`. The first read of a new register does this too.
- **The register has moved.** Each poller follows as a change does, which may outbid a mover that
  hasn't finished. So allow a move a few more rounds, and ask again if it's `uncertain`.
- **An acceptor has restarted.** If it holds a value and hasn't saved since, it saves once before it
  answers, in case it was loaded from a save that never finished. So keep an acceptor in memory, and
  don't load it for each request.

## Moving to new acceptors
A *membership* is a number, quorum settings, and any text that you like, such as its machines'
addresses. A register begins in membership 1, with an empty text, and the calls that take quorums are
for that one. A *move* takes the register and its value to the next membership, to replace a machine,
to grow or shrink, or to change the quorums. Each membership has its own acceptors, numbered from 0,
and one machine may host acceptors of several.

### Replacing a dead machine
Say that machines a, b and c hold the register, and a has lost its disk. Don't make its acceptor again.
Move before a second one is lost, since a move needs the old quorums.

1. **Make the next membership,** with the same settings and the text "d,b,c".
2. **Make and save its three empty acceptors,** on d, b and c. Each of b and c now runs two, in
   separate files, and gives a request to the one with an equal `setup`.
3. **Ask any proposer for the move,** and retry until it commits. After a crash or an `uncertain`,
   ask again, but don't make the acceptors again.
4. **Save the membership** that the outcome gives, and restart that proposer from it in future.
5. **Erase the acceptors of earlier memberships,** and keep any of later ones. Until then, other
   proposers learn of the move by themselves, at their next change. Afterward, copy the saved
   membership to any that haven't, and hand it to them.

This program takes those steps, and then makes a change and a plain read.

```stet
import acme/register { Acceptor, Outcome, Proposer, Quorums, Request, Round }
import acme/register/storage

// A real machine has to write the state to stable storage here.
fn save(_state: [u8]) {}

fn save_round(round: Round) { save(storage.round_to_json(round)) }

// Carries the messages of a change, a read or a move. A real one also retries, as the demo does.
fn carry(
  edit proposer: Proposer<Int>,
  edit running: List<Acceptor<Int>>,
  first: Request<Int>,
) -> Outcome<Int> {
  var requests: List<Request<Int>> = [first]
  while requests.pop() is some(request) {
    for edit acceptor in running {
      if acceptor.setup != request.setup { continue }
      reply = acceptor.handle(request, next => save(storage.to_bytes(next)))
      match proposer.receive(reply, count => count + 1) {
        :wait | :outbid => {}
        :send(next) => requests.push(next)
        :moved(membership) => {
          save(storage.membership_to_json(membership))
          requests.push(proposer.retry(round => save_round(round)))
        }
        :done(outcome) => return outcome
      }
    }
  }

  proposer.give_up()
}

fn main() {
  three = Quorums.majority(3)
  var running = List.filled_by(3, id => Acceptor<Int>.new(id, "visits", three))
  var proposer = Proposer.new(id: 1, "visits", three, initial: 0, saved_round: 0)
  _ = running.remove(0)  // Machine a dies.

  next = proposer.membership.next(three, "d,b,c")
  for id in 0..3 {
    acceptor = Acceptor<Int>.in_membership(id, "visits", next)
    save(storage.to_bytes(acceptor))
    running.push(acceptor)
  }

  move = proposer.begin_move(next, round => save_round(round))
  if carry(edit proposer, edit running, move) is :move_committed(membership) {
    save(storage.membership_to_json(membership))

    // The register may have moved on since, so a later membership's acceptors have to stay.
    running.retain(acceptor => acceptor.setup.number >= membership.number)
  }

  change = proposer.begin(round => save_round(round))
  if carry(edit proposer, edit running, change) is :committed(commit) {
    Console.print("changed to {commit.after} in membership {proposer.membership.number}")
  }

  poll = proposer.begin_read(round => save_round(round))
  if carry(edit proposer, edit running, poll) is :committed(commit) {
    Console.print("read {commit.after}")
  }
}
```

It prints:

```text
changed to 1 in membership 2
read 1
```

### How a move ends
| A move's outcome | What it means |
|-|-|
| `move_committed(membership)` | The register has reached that membership, and may have left it since. Save it. |
| `lost(winner)` | Another move left the same membership, so this one never will. The register has reached the winner, and may have left it since. Save the winner. |
| `unapplied` | This request did nothing, though another for the same move may have. It's what giving up gives until enough new acceptors have answered to make both of their quorums, so a wrong address strands nothing. |
| `uncertain` | It may have taken effect or may still, as may one whose proposer crashed. **Keep both memberships' acceptors running,** and ask again. |

- **Only erase earlier memberships' acceptors, and a loser's.** The earlier ones have a lower number
  than the membership that the outcome gives, and the loser is the one that you asked for, if that's
  `lost`. No outcome can promise where the register is now, so a later membership may hold the only
  copy of the value.
- **Send each request to the membership that it names.** Even an ordinary change may send some to a
  membership that you haven't heard of, since a proposer that finds a move under way finishes it.
- **When `receive` says `moved(membership)`,** save that and call `retry`. The change goes on there, and
  its outcomes mean what they always do. Only save or hand out a membership that `moved` or an outcome
  gave. In one that no move has brought the register to, `change` is never called and nothing commits.
- **Asking again for the same move is safe,** whoever began it, and finishes it. If any earlier request
  for it was uncertain or crashed, a later `unapplied` doesn't undo that, so keep its acceptors.
- **Memberships with the same number, settings and text are the same one.** So give each set of new
  acceptors its own text, and make each acceptor only once.

## Limits
- **An acceptor that can't save goes on answering polls with its old value.** A read doesn't wait for
  more answers than it needs, so each poll that counts that answer costs a change.
- **The more machines poll, the more rounds a move needs.** In a simulation that allows a move four
  rounds, about 9 in 10 committed among five pollers, 1 in 3 among ten, and none among twenty. The rest
  were `uncertain`, and had to be asked for again.
- **A proposer that only heard of a move by `moved` doesn't remember it.** If it then asks for that
  move, hears nothing and gives up, it gets `unapplied`, though the move has happened.
- **A value of a recursive type can't be saved.** With one such as
  `data Node { name: Text, kids: List<Node> }`, `storage.to_bytes` and `to_json` don't compile.
- **The demo can't replace a lost proposer.** Every ordinary run then fails, and `init` refuses. An
  `init` that was cut short looks just the same, and the cure for that is to remove the files and run
  it again. But only do so if `init` has never finished, since otherwise it loses every commit.
- **The demo can't move again once two of an unfinished move's new acceptors are lost.** It only ever
  asks for that same move, which can't commit.

## Reference
### Changes and reads
| Call | What it does |
|-|-|
| `Quorums.majority(n)` | Each round needs more than half of acceptors 0 to n - 1. |
| `Quorums.of_sizes(n, prepare, accept)` | Each round needs so many acceptors. The two sizes have to add up to more than n. |
| `Quorums.of_groups(n, prepare, accept)` | Each round needs all of one listed group, such as a row or a column of a grid. |
| `Acceptor.new(id, name, quorums)` | Makes an acceptor that has never run. `name` is its register's, and may be any text. |
| `Proposer.new(id, name, quorums, initial, saved_round)` | Makes a proposer. `saved_round` is 0 only if it has never run. |
| `acceptor.handle(request, save)` | Calls `save` with the new acceptor if it has to, and then returns the reply. It goes to `reply.ballot.proposer`. |
| `proposer.begin(save)` | Calls `save` with a round number, and then returns a request for every acceptor. |
| `proposer.begin_read(save)` | The same, for a plain read. See "Polling the value". |
| `proposer.receive(reply, change)` | Calls `change` with the current value when it's time to. Says to `wait`, to `send` a request to every acceptor of its membership, that it's been `outbid`, that the register has `moved`, or that it's `done`. |
| `proposer.retry(save)` | Goes on with the same change in a higher round. Call it when outbid or when replies stop, after a random pause that doubles each time, and at once after `moved`. |
| `proposer.give_up()` | Ends the change now, and returns its outcome. |
| `storage.to_bytes(acceptor)`, `to_json` | Returns what to save, with a checksum. |
| `storage.from_bytes<Acceptor<V>>(saved, id, name, quorums)`, `from_json` | Loads it. Fails if it's `damaged`, is `unreadable` by this build, or is some `other_acceptor`. |
| `storage.round_to_json(round)`, `round_from_json(saved)` | The same for a proposer's round. |

If `change` fails, the round's next promise runs it again, unless you give up first.

### Moves
| Call | What it does |
|-|-|
| `Membership.first(quorums)`, `membership.next(quorums, text)` | Makes membership 1, or one to move to. |
| `Acceptor.in_membership(id, name, membership)` | Makes an empty acceptor of that membership. |
| `Proposer.in_membership(id, name, membership, initial, saved_round)` | Makes a proposer on that membership. It keeps its id and its round across moves. |
| `proposer.begin_move(next, save)` | Begins a move. Go on as for a change, though `receive` never calls `change`. |
| `proposer.use_membership(membership)` | Hands it a membership, for when its old acceptors are gone. If a change is in progress, call `retry`. |
| `request.setup` | Has the `number`, `settings` and `text` of the membership that the request goes to. The acceptors that take it have an equal `setup`. |
| `storage.membership_to_json(membership)`, `membership_from_json(saved)` | Writes and loads a membership, with a checksum. |
| `storage.from_bytes_in<Acceptor<V>>(saved, id, name, membership)`, `from_json_in` | Loads an acceptor of that membership. |

### Which messages are refused
- **A message with another name or other quorum settings is refused.** `handle` or `receive` fails with
  `Mismatch.other_name`, or else `other_settings`, and nothing is saved or changed. Names match
  exactly. `majority(n)` matches the sizes that it stands for. Groups match whatever their order, the
  order within them, or repeats. Sizes never match groups.
- **An acceptor refuses another membership's request** with `Mismatch.other_membership`, or with
  `other_settings` if only those differ. A proposer says to `wait` after another membership's reply,
  since late ones are usual in a move.

### Writing messages and state
- **Store what `storage` gives you exactly as it is.** JSON that has been reformatted, or has gained a
  newline, counts as damaged.
- **`Request` and `Reply` can be written as bytes or JSON** if your value can. They record its version
  (`stet doc HOW.migrate`), as a saved acceptor does, so an upgraded machine calls your `upgrade`, and
  an older one can't read a newer value. If you put one inside a type of your own, that type's line
  needs `is_saved = true` too.
- **Read their JSON with `json.decode_saved`,** which refuses a field that it doesn't know, as bytes
  do. `json.decode` and `json.try_decode` skip it, so an older machine would drop it from the value,
  even in a read.
- **Quorums can be read from JSON or bytes,** alone or in a membership, as by `json.decode<Quorums>` of
  `{"acceptor_count":3,"prepare":{"at_least":2},"accept":{"at_least":2}}`. Groups are written as
  `{"one_of":[[0,1],[2,3]]}`. They match, or are refused, just as if you had made them directly.

## Upgrading
Each heading here names an earlier build by something that it lacks, oldest first. Such a build also
lacks whatever the later headings name, so follow those too.

### From a build without names
Its registers had no names, and its saved state had no checksum. **Stop every machine for this
upgrade,** since its messages are refused, and ordinary loading refuses its state. Bring each machine's
state over once, save it in the new way, and then start them.

| What it saved | Call |
|-|-|
| An acceptor | `storage.from_old_bytes<Acceptor<V>>(saved, id, name, quorums)`, or `from_old_json` |
| An acceptor inside a type of your own | Read that field as an `OldAcceptor<V>`, and call `Acceptor.from_old(it, name, quorums)` |
| A round, as bytes or JSON | `storage.round_from_old(saved)` |

Give the quorum settings that the proposers were using. The old state has neither those nor a
checksum, so these calls can't notice wrong settings, or damage that leaves it readable.

### From a build without memberships
Machines can be upgraded one at a time, while the register is in use. What a build without memberships
saved or sent is read as membership 1, with no upgrade step. Until a move begins, it can read all that
an upgraded machine writes, apart from a plain read's messages.

**Upgrade every machine before the first move:** each proposer, each old acceptor that's left, and each
new one. One that hasn't been upgraded can do no harm, but it can't read the move, so such an acceptor
doesn't count toward it, and such a proposer can't follow it.

### From a build without plain reads
**Upgrade the acceptors first,** one at a time if you like, and then the machines that poll. A build
without plain reads can't read the question, so a plain read doesn't end until the upgraded acceptors
make both quorums. That goes for every membership that a poller may reach. Proposers that don't use
`begin_read` needn't be upgraded, since all other messages and saved state are the same.

### From a build without checks on quorums
Such a build only tested the quorums that it read for overlap, and left their groups as they were. If
your program saves a `Quorums` or a `Membership`, `stet check` may ask you to confirm that they're read
as they were. They are, unless you read them from JSON or bytes that you wrote yourself:
- **If their groups weren't in rising order, or had repeats,** all that was saved still loads. But a
  build without the checks refuses an upgraded machine's messages, so upgrade those machines together.
- **If a group names a missing acceptor,** the settings are now refused, and so is whatever was saved
  with them. Move to valid ones before you upgrade.

## The proofs and tests in full
### What's proved of a whole cluster
These rules are stated in [proved.stet](proved.stet). Its model runs the real acceptors and
proposers, with any number of each and any allowed quorums. Its messages can be lost, repeated,
reordered or misdirected, its saves and changes can fail, and its machines can crash and restart. Its
changes are any mix of writes, compare-and-sets, reads by a change and plain reads. Any proposer may
begin a move at any time, or be handed or restart on any membership, so each of these holds across any
moves.
- A message with another name, membership or settings changes no machine's memory or disk, and gets no
  reply, whatever it says.
- Committed changes form a single history: of any two, one was built on the other's result.
- A change that begins after another was reported as committed builds on it. So a read is never stale.
  This assumes that acceptors only get requests that a proposer really sent. The other rules hold even
  if a prepare request or a read's question is made up.
- A commit's `after` is what its change computes from its `before`, and no committed value has had a
  change applied to it twice.
- A compare-and-set that's reported as not matching is in no committed value, even if it matched in
  another of its rounds.
- A plain read never computes its change, and never alters the value, whether it commits, is given up
  or crashes.
- If a change is reported as unapplied, no acceptor is ever asked to accept it, and it's in no
  committed value. For a move, that's only tested.
- No two memberships with the same number both commit a change, and users are only ever told of one
  with each number.
- A move that commits gives the membership that was asked for. If a move is lost, it gives a winner with
  the same number, and nothing is ever proposed in the loser's membership.
- Once a move commits, or `moved` or `lost` gives a membership, erasing the earlier memberships'
  acceptors loses nothing. Each prepare quorum of the new one has an acceptor with every earlier commit
  on its disk. That doesn't cover erasing later memberships, since the register may have moved again.
- Nothing is proposed in a later membership until an accept quorum of the one before has accepted a
  move to it, and then it builds on that move's value.
- No move is proposed until enough of its new acceptors have answered to make both of their quorums.
- An acceptor only promises or accepts once it has saved, and a proposer only uses a saved round. What
  an acceptor tells a read has been saved, so no crash takes it back.

### What's proved of each call
- Quorum settings are only allowed if every prepare quorum overlaps every accept quorum. Any that do
  are allowed, if each round can finish and they only name acceptors that exist. The quorums are then
  just the ones that you asked for. Those that are read in also overlap, can finish each round, and only
  name acceptors that exist.
- An acceptor only refuses its own membership's ballot if that's below the one that it has promised.
- Being asked what it holds changes no acceptor's promise or proposal, and is never refused. It saves
  nothing if it holds no value, or has promised, accepted or answered a read since it was loaded.
- A plain read decides as soon as the answers make both quorums. It commits then if an accept quorum of
  them have the latest proposal, and that isn't a move's. Otherwise it goes on as a change.
- A round goes on as soon as a quorum has agreed. If `change` fails, the change is still in progress,
  and the round keeps its promises.
- The last two have an exception, in a later membership that the register hasn't reached. There a
  change or a read waits, and a move goes on once the answers make both quorums.
- `outbid` is only said during a change, and at most once in a round. A proposer's next round outbids
  every refusal that it has been given since it started, even between changes, as long as that came
  from the membership that it was sending to.
- Once a proposer that's asking for a move has sent its proposal to the old acceptors, or counted a
  promise that reports it, giving up on that move is `uncertain` until it restarts, whatever else it
  asks for meanwhile.
- A reply from an acceptor that doesn't exist in that membership fails, and changes nothing.
- A message, an acceptor, a round or a membership that's written reads back the same, in the same build.
  For a message's JSON, that's proved of `json.try_decode`, and only tested of `json.decode_saved`.
- A saved acceptor, round or membership fails to load if it's cut short anywhere, or if any one byte
  has changed.
- A load only gives an acceptor with the id, name, membership and settings that you asked for.
- `Acceptor.from_old` keeps the old acceptor's id, promise and proposal.

### Where the proofs stop
- **They assume what "What you have to do" asks of you.** Saves are durable and land in order. No
  acceptor is made again after losing its state, and no machine starts from an older copy of its state.
  No message is forged or damaged. Each proposer has its own id and saved round, even if it only reads.
  The register has its own name and one membership 1. Break any of those, and a committed change can be
  lost, or a read can be stale, with no error.
- **They're checked for one type of value,** a list that starts empty and to which each write adds its
  number, with proposers numbered from 0. The rounds never look inside a value, but writing one does.
  So check that yours reads back as it was written. A `json.Tree` that's over 100 levels deep doesn't,
  and an acceptor that has saved one can't be loaded.
- **They assume that a loaded acceptor saves before it tells a read its value.** That `storage` gives
  you one that does is only tested. It's what keeps a power cut from undoing a value that was read.
- **The rules about loading leave out the calls that bring over old state.** See "Upgrading".

### What's only tested
Tests check each of these, and no proof does:
- That changes do commit once faults stop, even if rivals go on making changes in a proposer's
  pauses. Rivals whose rounds overlap can keep outbidding each other, hence the random pause.
- That plain reads commit too, and that pollers leave room for a slow writer. In a simulation of five
  that poll every 100 ms, a writer 20 ms away with four rounds commits every change, and about 9 moves
  in 10. Giving up on a read is only `uncertain` if it has sent a value.
- That moves commit too, that asking again finishes one, and that other proposers' changes commit
  wherever a mover stops. In other cases, whether giving up on a move is `unapplied` or `uncertain`.
- That this page's samples print what it shows, and only erase what they may.
- That `change` isn't called in a membership that no move has reached.
- That a change is only `uncertain` if its value was sent, and which error each mistake gets.
- Which quorum settings match, that those which are read in equal those made directly, and that groups
  which a build without checks on quorums wrote in another order still load.
- That a stranger's reply doesn't call `change`.
- That messages and saved state are written and read as before, on a sample of each kind, that they
  keep your value's version, and that an unknown field is refused.
- That a build without memberships refuses a move's messages and a later membership's, and that one
  without plain reads refuses their question.
- That the messages and state of a build without names are refused, and that the upgrade reads that
  state.
- That a program can't copy a proposer, edit an acceptor, encode one with no checksum, or build
  quorums that don't overlap.
- The demo, except that it's proved to give an outcome for every change that it has sent, and that an
  ordinary run makes no new acceptor and starts each proposer from a round that it loaded. It's also
  proved that `move` only makes an acceptor, or succeeds, if its latest read committed. That it finds
  the right membership, and tells lost acceptors from new ones, is only tested.

### What's checked at run time
Quorum settings are checked as they're made or read, alone or in a membership. Those in a message's
`setup` are only put in order and compared, and building a `Settings` by hand panics if its groups
aren't in rising order with no repeats. Saved state is checked against its size and its CRC-32 as it's
loaded. Damage to several bytes gets past that about once in 2^32 times, and an intact but older copy,
such as a backup, always does. An acceptor is also refused if it has accepted more than it promised.
