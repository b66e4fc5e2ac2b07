// What each machine's file is called, and how it's saved and loaded.

part of main

const folder: Path = "tmp/demo"
const membership_file: Path = "{folder}/membership"
const next_membership_file: Path = "{folder}/next-membership"

type FileError = unloadable(Path, LoadError) | exists(Path)

FileError is Shown {
  fn text(self) -> LogLine {
    match self {
      :unloadable(file, reason) => "{file}: {reason}"
      :exists(file) => "{file} already exists, so nothing was made"
    }
  }
}

fn proposer_file(id: ProposerId) -> Path { "{folder}/proposer-{id}" }

// A membership's text says where its acceptors are. Here, it's how their files' names begin, so
// acceptor 0's file is acceptor-0 in membership 1, and m2-acceptor-0 in membership 2. Only the next
// five functions know that.
fn acceptor_file(text: Str, id: AcceptorId) -> Path { "{folder}/{text}acceptor-{id}" }

// The membership that a move makes with this number.
fn numbered(number: MembershipNumber, quorums: Quorums) -> Membership {
  Membership { number, quorums, text: "m{number}-" }
}

// Returns what a name has in the places of that number and the id, whether or not they're numbers.
fn cut_moved_name(name: Str) -> (Str, Str)? {
  (number, id) = (try name.strip_prefix("m")).cut_text("-acceptor-")
  (number, try id)
}

// Whether this could be a later membership's acceptor's file, or a copy that someone has made of
// one.
fn looks_moved(name: Str) -> Bool { cut_moved_name(name) is not none }

// The number of the later membership, if this is exactly the name of one of its acceptors' files.
fn membership_number_in(name: Str) -> Int? {
  (number, id) = try cut_moved_name(name)
  _ = try id.to_int()
  number.to_int()
}

// `io.save` returns once the file would survive a power cut.
fn save_acceptor(acceptor: Acceptor<Config>) {
  io.save(acceptor_file(acceptor.setup.text, acceptor.id), storage.to_bytes(acceptor))
}

fn save_round(id: ProposerId, round: Round) { io.save(proposer_file(id), round_to_json(round)) }

// These two fail if the file is missing. A machine that started afresh could undo a commit.
fn load_acceptor(id: AcceptorId, membership: Membership) -> Acceptor<Config> {
  file = acceptor_file(membership.text, id)
  storage.from_bytes_in<Acceptor<Config>>(
    io.read(file),
    id,
    register_name,
    membership,
  ) catch LoadError(e) {
    fail FileError.unloadable(file, e)
  }
}

fn load_round(id: ProposerId) -> Round {
  file = proposer_file(id)
  round_from_json(io.read(file)) catch LoadError(e) { fail FileError.unloadable(file, e) }
}

// There's no file until the first move. If it's lost, an earlier membership is safe to start from.
fn load_membership(file: Path, quorums: Quorums) -> Membership {
  saved = io.read(file) catch io.Error { reason: :missing, .. } { return Membership.first(quorums) }
  membership_from_json(saved) catch LoadError(e) { fail FileError.unloadable(file, e) }
}

fn save_membership(membership: Membership) {
  io.save(membership_file, membership_to_json(membership))
}
