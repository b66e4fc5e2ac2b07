import system { FakeDisk, FakeLog, FakeStdout }

with Fs, Disk, FileInfo, FileControl = FakeDisk.new()

fn run() -> List<Text> {
  var stdout = FakeStdout.new()
  code = with Console = edit stdout, Log = FakeLog.new() { main() }
  expect code == 0
  stdout.out.utf8_lossy().lines().map(line => "{line}")
}

test "the demo shows each outcome" {
  expect run() == [
    "Ann adds a worker: committed, with primary oslo and 2 workers",
    "Bo moves to Lima, with one acceptor down: committed, with primary lima and 2 workers",
    "Ann adds a worker, with two down: unapplied",
    "Ann adds a worker, but replies are lost: uncertain",
    "Bo reads: committed, with primary lima and 3 workers",
  ]
}

test "a run after a power cut carries on from the last" {
  _ = run()
  Disk.restart(each(0..9))
  expect run().last() == "Bo reads: committed, with primary lima and 5 workers"
}

fn committed_workers(outcome: Outcome<Config>) -> Int? {
  :committed(commit) = outcome else return none
  commit.after.workers
}

test "a change commits though one acceptor can't save" {
  io.make_folders(folder)
  var network = Network.start(), ann = Operator.start(1, Quorums.majority(acceptor_count))
  Disk.denied = ["tmp/demo/acceptor-2"]
  expect committed_workers(ann.update(edit network, add_worker)) == 2
}

test "a change whose retry can't be saved is uncertain, and the operator can make another" {
  io.make_folders(folder)
  var network = Network.start(), ann = Operator.start(1, Quorums.majority(acceptor_count))
  network.loses_acceptances = true
  outcome = ann.update(edit network, config => {
    Disk.denied = ["tmp/demo/proposer-1"]
    add_worker(config)
  })

  expect outcome == :uncertain
  Disk.denied = []
  network.loses_acceptances = false
  expect committed_workers(ann.update(edit network, add_worker)) == 3
}
