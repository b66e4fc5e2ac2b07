# register
A Stet package that lets a few machines agree on one small value, such as a configuration, with no
leader and no log. Each change runs a Paxos prepare round and an accept round, in the style of
CASPaxos. The package does no I/O. You carry its messages, save what it hands you, and keep the time.

Add it with `stet add PATH/TO/register acme/register`, under any scope that you like.

```stet
import acme/register { Acceptor, Proposer, Quorums, Request }

// A real machine has to write the round or the acceptor to stable storage here.
fn save(what: Str) { Console.print("saving {what}") }

fn main() {
  quorums = Quorums.majority(3)
  var acceptors = List.filled_by(3, id => Acceptor<Int>.new(id, "visits", quorums))
  var proposer = Proposer.new(id: 1, "visits", quorums, initial: 0, saved_round: 0)

  var requests: List<Request<Int>> = [proposer.begin(round => save("round {round}"))]
  while requests.pop() is some(request) {
    for edit acceptor in acceptors {
      reply = acceptor.handle(request, next => save("acceptor {next.id}"))
      match proposer.receive(reply, count => count + 1) {
        :wait | :outbid => {}
        :send(accept) => requests.push(accept)
        :done(:committed(commit)) => Console.print("{commit.before} became {commit.after}")
        :done(_) => {}
      }
    }
  }
}
```

Start a real program from [demo/main.stet](demo/main.stet), which adds files, restarts, retries and
outages. `stet run demo/main.stet` runs it, and keeps its files in tmp/demo.

## Using it
| Call | What it does |
|-|-|
| `Quorums.majority(n)` | Each round needs more than half of acceptors 0 to n - 1. |
| `Quorums.of_sizes(n, prepare, accept)` | Each round needs so many acceptors. The two sizes have to add up to more than n. |
| `Quorums.of_groups(n, prepare, accept)` | Each round needs all of one listed group, such as a row or a column of a grid. |
| `acceptor.handle(request, save)` | Calls `save` with the new acceptor, and then returns the reply. It goes to `reply.ballot.proposer`. |
| `proposer.begin(save)` | Calls `save` with a round number, and then returns a request for every acceptor. |
| `proposer.receive(reply, change)` | Calls `change` with the current value when it's time to. Says to `wait`, to `send` a request to every acceptor, that it's been `outbid`, or that it's `done`. |
| `proposer.retry(save)` | Goes on with the same change in a higher round. Call it when outbid or when replies stop, after a random pause that doubles each time. |
| `proposer.give_up()` | Ends the change now, and returns its outcome. |

| Outcome | What it means |
|-|-|
| `committed(commit)` | The change took effect once, and turned `commit.before` into `commit.after`. |
| `unapplied` | Its value was never sent, so it's safe to make the change again. |
| `uncertain` | Its value was sent, and may have taken effect or may still. So may a change whose proposer crashed. |

- **To read,** make a change that returns what it's handed. For a compare-and-set, do the same when
  the comparison fails, and look at `commit.before`.
- **`change` may run in each round,** on a value that isn't committed yet. So it should only compute.
  Act on the outcome. If it fails, the round's next promise runs it again, unless you give up first.
- **`retry` never applies a change twice,** but a new `begin` after `uncertain` can.
- **Messages may be lost, late, repeated or reordered,** so you can send a request again. They
  mustn't be forged or damaged, or reach another register's machines.
- **`save` has to be durable before it returns.** One that fails may still take effect, but never
  over a later save, as a timed-out write to a remote store could. After a restart, carry on with the
  saved acceptor, and pass the saved round to `Proposer.new`. A machine that has lost its state
  mustn't rejoin under its old id.
- **`Request`, `Reply` and `Acceptor` can be written as bytes or JSON** if your value can. They record
  its version (`stet doc HOW.migrate`), so an upgraded machine calls your `upgrade`, and an older one
  can't read a newer value. If you put one inside a type of your own, that type's line needs
  `is_saved = true` too.
- **Read their JSON with `json.decode_saved`,** which refuses a field that it doesn't know, as bytes
  do. `json.decode` and `json.try_decode` skip it, so an older machine would drop it from the value,
  even in a read.
- **Every proposer needs its own id, and the same quorum settings.** The package can't check either.

## What's proved
**Of a whole cluster,** in [proved.stet](proved.stet). Its model runs the real acceptors and
proposers, with any number of each and any allowed quorums. Its messages can be lost, repeated,
reordered or misdirected, its saves and changes can fail, and its machines can crash and restart. Its
changes are any mix of writes, reads and compare-and-sets. An acceptor may also get a stray prepare
request, with any ballot, that no proposer sent.
- Committed changes form a single history: of any two, one was built on the other's result.
- A change that begins after another was reported as committed builds on it. So a read is never stale.
  This rule alone assumes that there are no strays.
- A commit's `after` is what its change computes from its `before`, and no committed value has had a
  change applied to it twice.
- A compare-and-set that's reported as not matching is in no committed value, even if it matched in
  another of its rounds.
- If a change is reported as unapplied, no acceptor is ever asked to accept it, and it's in no
  committed value.
- An acceptor only promises or accepts once it has saved, and a proposer only uses a saved round.

**Of each call:**
- Quorum settings are only allowed if every prepare quorum overlaps every accept quorum. Any that do
  are allowed, if each round can finish and they only name acceptors that exist. The quorums are then
  just the ones that you asked for.
- An acceptor only refuses a ballot that's below the one that it has promised.
- A round goes on as soon as a quorum has agreed, unless `change` fails. Then the change is still in
  progress, and the round keeps its promises.
- `outbid` is only said during a change, and at most once in a round. A proposer's next round outbids
  every refusal that it has been given since it started, even between changes.
- A reply from an acceptor that doesn't exist fails, and changes nothing.
- A message or an acceptor that's written as bytes or JSON reads back the same, in the same build.

**Where the proofs stop.** The model's value is a list to which a write adds its number, and its
proposers are numbered from 0. The package is generic, and can't look inside a value, but the proofs
are only checked for that list and those changes. They assume what "Using it" asks of you: durable
saves that land in order, no lost state, no forged or damaged messages, and proposers with their own
ids and the same settings. Break any of those, and a committed change can be lost with no error.

## What's only tested
- That changes do commit once faults stop, even if rivals go on making changes in a proposer's
  pauses. Rivals whose rounds overlap can keep outbidding each other, hence the random pause.
- That a change is only `uncertain` if its value was sent, and which error each mistake gets.
- That messages and saved acceptors are written and read as in earlier builds, on a sample of each
  kind, that they keep your value's version, and that an unknown field is refused.
- That a program can't copy a proposer, edit an acceptor or build its own quorums.
- The demo, except that it's proved to give an outcome for every change that it has sent.

## What's checked at run time
Quorum settings are checked as they're made. An acceptor that's read from bytes or JSON is refused if
it has accepted more than it promised. There's no checksum, so other damage can go unnoticed.
