import codec
import system { FakeDisk, FakeEnv, FakeLog, FakeStdout }

with Fs, Disk, FileInfo, FileControl = FakeDisk.new()

data Ended { code: Int, printed: List<Text> = [], logged: List<Text> = [] }

fn demo(take arguments: List<Text> = []) -> Ended {
  var stdout = FakeStdout.new(), log = FakeLog.new()
  code = with Console = edit stdout, Log = edit log, Env = FakeEnv { arguments } { main() }
  printed = stdout.out.utf8_lossy().lines().map(line => "{line}")
  Ended { code, printed, logged: log.lines }
}

// Returns what an ordinary run prints, if nothing goes wrong.
fn printed() -> List<Text> {
  ended = demo()
  expect ended.code == 0 and ended.logged.is_empty()
  ended.printed
}

const second_ending = "Bo reads: committed, with primary lima and 5 workers"

test "the demo shows each outcome" {
  expect printed() == [
    "Ann adds a worker: committed, with primary oslo and 2 workers",
    "Bo moves to Lima, with one acceptor down: committed, with primary lima and 2 workers",
    "Ann adds a worker, with two down: unapplied",
    "Ann adds a worker, but replies are lost: uncertain",
    "Bo reads: committed, with primary lima and 3 workers",
  ]
}

test "a run after a power cut carries on from the last" {
  _ = printed()
  Disk.restart(each(0..9))
  expect printed().last() == second_ending
}

fn replace_in_file(name: Str, before: Str, after: Str) {
  path = "tmp/demo/{name}"
  expect Disk.files[path].contains(before)
  Disk.write_file(path, Disk.files[path].replace(before, after))
}

test "a value that was damaged on the disk is never committed" {
  _ = printed()
  replace_in_file("acceptor-0", "lima", "lama")
  expect not demo().printed.any(line => line.contains("lama"))
}

test "a run that has lost two acceptors' files doesn't begin again from the first value" {
  _ = printed()
  for id in 0..2 { io.remove("tmp/demo/acceptor-{id}") }
  expect not demo().printed.any(line => line.contains("oslo"))
}

const file_names: List<Text> = [
  "acceptor-0", "acceptor-1", "acceptor-2", "proposer-1", "proposer-2",
]

test "whichever files are lost, none is made again, and no commit is undone" {
  _ = printed()
  lost = file_names.filter(_ => each(false, true))
  for name in lost { io.remove("tmp/demo/{name}") }

  ended = demo()
  expect not ended.printed.any(line => line.contains("oslo"))
  expect lost.all(name => not Disk.files.has("tmp/demo/{name}"))
}

fn committed_workers(outcome: Outcome<Config>) -> Int? {
  :committed(commit) = outcome else return none
  commit.after.workers
}

test "a change commits though one acceptor can't save" {
  io.make_folders(folder)
  quorums = Quorums.majority(acceptor_count)
  var network = Network.start(quorums), ann = Operator.start(1, quorums)
  Disk.denied = ["tmp/demo/acceptor-2"]
  expect committed_workers(ann.update(edit network, add_worker)) == 2
}

test "a change whose retry can't be saved is uncertain, and the operator can make another" {
  io.make_folders(folder)
  quorums = Quorums.majority(acceptor_count)
  var network = Network.start(quorums), ann = Operator.start(1, quorums)
  network.loses_acceptances = true
  outcome = ann.update(edit network, config => {
    Disk.denied = ["tmp/demo/proposer-1"]
    add_worker(config)
  })

  expect outcome == :uncertain
  Disk.denied = []
  network.loses_acceptances = false
  expect committed_workers(ann.update(edit network, add_worker)) == 3
}

// One run of the build from before registers had names left these.
fn write_old_files() {
  start = "83802ad85d76d7839491e89162cb82f7050c3a446c696d610382116730ad020a640106020a"
  for (name, in_hex) in [
    ("acceptor-0", "{start}0082116730ad020a"),
    ("acceptor-1", "{start}0182116730ad020a"),
    ("acceptor-2", "{start}0282116730ad020a"),
    ("proposer-1", "09"),
    ("proposer-2", "0a"),
  ] {
    Disk.write_file("tmp/demo/{name}", codec.from_hex(in_hex) else panic("a sample isn't hex"))
  }
}

test "an earlier build's files are refused until they're upgraded, which is safe to do again" {
  write_old_files()
  old_files = copy Disk.files
  refused = demo()
  expect refused.code == 1 and refused.printed.is_empty() and Disk.files == old_files

  expect demo(["upgrade"]) == Ended { code: 0 }
  upgraded = copy Disk.files
  expect demo(["upgrade"]) == Ended { code: 0 } and Disk.files == upgraded
  expect printed().last() == second_ending
}
