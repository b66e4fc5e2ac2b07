// Machines are upgraded one at a time and keep their files, so each build has to read what earlier
// ones wrote, and write what they can read. These samples came from an earlier build. If one fails,
// mend the code and not the sample. A renamed optional field would be read as none, and an acceptor
// would forget its promise without any error.

import bytes { Bytes }
import codec
import json { Json }
import register { Acceptor, Answer, Ballot, Proposal, Reply, Request, Round }

data Config is Bytes, Json { primary: Text }

const earlier = Ballot { round: 2, proposer: 7 }
const later = Ballot { round: 300, proposer: -4 }

fn proposal() -> Proposal<Config> {
  lineage = Map<Int, Round>.of_pairs([(9, 1), (7, 2)])
  Proposal { ballot: earlier, value: Config { primary: "oslo" }, lineage }
}

fn reply(answer: Answer<Config>) -> Reply<Config> { Reply { acceptor: 1, ballot: earlier, answer } }

fn acceptor_after(requests: [Request<Config>]) -> Acceptor<Config> {
  var acceptor = Acceptor<Config>.new(1)
  for request in requests {
    _ = acceptor.handle(request, _ => {})
  }

  acceptor
}

fn expect_written_as<T: Owned + Equal + Json + Bytes<bytes.Anywhere>>(
  value: T,
  in_json: Str,
  in_hex: Str,
) {
  expect json.encode(value) == in_json
  expect json.try_decode<T>(in_json) == value
  expect json.decode_saved<T>(in_json) == value
  expect codec.hex(bytes.encode(value)) == in_hex
  expect bytes.try_decode<T>(codec.from_hex(in_hex) else panic("a sample isn't hex")) == value
}

test "each request is written and read as it always was" {
  expect_written_as(
    Request<Config>.prepare(later),
    `{"prepare":{"round":300,"proposer":-4}}`,
    "c1144c82116730ad23192c01",
  )

  expect_written_as(
    Request<Config>.accept(proposal()),
    `{"accept":{"ballot":{"round":2,"proposer":7},`
      + `"value":{"primary":"oslo"},"lineage":[[9,1],[7,2]]}}`,
    "c10d76839491e89162cb81f705446f736c6f82116730ad07026409010702",
  )
}

test "each reply is written and read as it always was" {
  expect_written_as(
    reply(:promised(none)),
    `{"acceptor":1,"ballot":{"round":2,"proposer":7},"answer":{"promised":null}}`,
    "837115e8915f9d0182116730ad0702c176d7e0",
  )

  expect_written_as(
    reply(:promised(proposal())),
    `{"acceptor":1,"ballot":{"round":2,"proposer":7},"answer":{"promised":`
      + `{"ballot":{"round":2,"proposer":7},"value":{"primary":"oslo"},"lineage":[[9,1],[7,2]]}}}`,
    "837115e8915f9d0182116730ad0702c176d7839491e89162cb81f705446f736c6f82116730ad07026409010702",
  )

  expect_written_as(
    reply(:accepted),
    `{"acceptor":1,"ballot":{"round":2,"proposer":7},"answer":"accepted"}`,
    "837115e8915f9d0182116730ad0702c0802a",
  )

  expect_written_as(
    reply(:refused(later)),
    `{"acceptor":1,"ballot":{"round":2,"proposer":7},`
      + `"answer":{"refused":{"round":300,"proposer":-4}}}`,
    "837115e8915f9d0182116730ad0702c14fb182116730ad23192c01",
  )
}

test "an acceptor is saved and restored as it always was" {
  expect_written_as(acceptor_after([]), `{"id":1}`, "83802ad85d76d7e001e0")

  expect_written_as(
    acceptor_after([:prepare(later)]),
    `{"id":1,"promised":{"round":300,"proposer":-4}}`,
    "83802ad85d76d7e00182116730ad23192c01",
  )

  expect_written_as(
    acceptor_after([:accept(proposal()), :prepare(later)]),
    `{"id":1,"promised":{"round":300,"proposer":-4},"accepted":`
      + `{"ballot":{"round":2,"proposer":7},"value":{"primary":"oslo"},"lineage":[[9,1],[7,2]]}}`,
    "83802ad85d76d7839491e89162cb81f705446f736c6f82116730ad070264090107020182116730ad23192c01",
  )
}

// Machines that ranked two ballots differently could commit different values.
test "ballots are ranked by round and then by proposer" (first: Ballot, second: Ballot) {
  expect (first < second) == ((first.round, first.proposer) < (second.round, second.proposer))
}
