// Machines are upgraded one at a time and keep their files, so each build has to read what earlier
// ones wrote, and write what they can read. These samples came from earlier builds. If one fails,
// mend the code and not the sample. A renamed optional field would be read as none, and an acceptor
// would forget its promise without any error.

import bytes { Bytes }
import codec
import json { Json }
import register {
  Acceptor, Answer, Ask, Ballot, Membership, OldAcceptor, Proposal, Quorums, Reply, Request, Round,
  Setup,
}
import register/storage {
  LoadError, membership_from_json, membership_to_json, round_from_json, round_from_old,
  round_to_json,
}
import ./helpers { acceptor_after, grid, load_bytes, load_json, request_of, second, three }

data Config is Bytes, Json { primary: Text }

const earlier = Ballot { round: 2, proposer: 7 }
const later = Ballot { round: 300, proposer: -4 }

fn proposal() -> Proposal<Config> {
  lineage = Map<Int, Round>.of_pairs([(9, 1), (7, 2)])
  Proposal { ballot: earlier, value: Config { primary: "oslo" }, lineage }
}

fn reply(answer: Answer<Config>) -> Reply<Config> {
  Reply { setup: Setup("config", three), acceptor: 1, ballot: earlier, answer }
}

fn from_hex(sample: Str) -> List<u8> { codec.from_hex(sample) else panic("a sample isn't hex") }

fn expect_written_as<T: Owned + Equal + Json + Bytes<bytes.Anywhere>>(
  value: T,
  in_json: Str,
  in_hex: Str,
) {
  expect json.encode(value) == in_json
  expect json.try_decode<T>(in_json) == value
  expect json.decode_saved<T>(in_json) == value
  expect codec.hex(bytes.encode(value)) == in_hex
  expect bytes.try_decode<T>(from_hex(in_hex)) == value
}

const setup_in_json = `"setup":{"name":"config","settings":`
  + `{"acceptor_count":3,"prepare":{"at_least":2},"accept":{"at_least":2}}}`

test "each request is written and read as it always was" {
  expect_written_as(
    request_of<Config>(:prepare(later)),
    `{` + setup_in_json + `,"ask":{"prepare":{"round":300,"proposer":-4}}}`,
    "824a5060d0820e13df3083144cd1610d76c10ccb0203c10ccb0246636f6e666967c1144c82116730ad23192c01",
  )

  expect_written_as(
    request_of<Config>(:accept(proposal())),
    `{`
      + setup_in_json
      + `,"ask":{"accept":{"ballot":{"round":2,"proposer":7},`
      + `"value":{"primary":"oslo"},"lineage":[[9,1],[7,2]]}}}`,
    "824a5060d0820e13df3083144cd1610d76c10ccb0203c10ccb0246636f6e666967c10d76839491e89162"
      + "cb81f705446f736c6f82116730ad07026409010702",
  )

  expect_written_as(
    Request<Config> { setup: Setup("grid", grid), ask: :prepare(later) },
    `{"setup":{"name":"grid","settings":{"acceptor_count":4,`
      + `"prepare":{"one_of":[[0,1],[2,3]]},"accept":{"one_of":[[0,2],[1,3]]}}},`
      + `"ask":{"prepare":{"round":300,"proposer":-4}}}`,
    "824a5060d0820e13df3083144cd1610d76c14ca26242000142020304c14ca26242000242010344677269"
      + "64c1144c82116730ad23192c01",
  )
}

test "each reply is written and read as it always was" {
  start = `{` + setup_in_json + `,"acceptor":1,"ballot":{"round":2,"proposer":7},"answer":`
  expect_written_as(
    reply(:promised(none)),
    start + `{"promised":null}}`,
    "8471154a50e8915f9d01820e13df3083144cd1610d76c10ccb0203c10ccb0246636f6e66696782116730"
      + "ad0702c176d7e0",
  )

  expect_written_as(
    reply(:promised(proposal())),
    start
      + `{"promised":`
      + `{"ballot":{"round":2,"proposer":7},"value":{"primary":"oslo"},"lineage":[[9,1],[7,2]]}}}`,
    "8471154a50e8915f9d01820e13df3083144cd1610d76c10ccb0203c10ccb0246636f6e66696782116730"
      + "ad0702c176d7839491e89162cb81f705446f736c6f82116730ad07026409010702",
  )

  expect_written_as(
    reply(:accepted),
    start + `"accepted"}`,
    "8471154a50e8915f9d01820e13df3083144cd1610d76c10ccb0203c10ccb0246636f6e66696782116730"
      + "ad0702c0802a",
  )

  expect_written_as(
    reply(:refused(later)),
    start + `{"refused":{"round":300,"proposer":-4}}}`,
    "8471154a50e8915f9d01820e13df3083144cd1610d76c10ccb0203c10ccb0246636f6e66696782116730"
      + "ad0702c14fb182116730ad23192c01",
  )
}

fn expect_saved_as(acceptor: Acceptor<Config>, in_json: Str, in_hex: Str) {
  expect storage.to_json(acceptor) == in_json
  expect load_json<Config>(in_json) == acceptor
  expect codec.hex(storage.to_bytes(acceptor)) == in_hex
  expect load_bytes<Config>(from_hex(in_hex)) == acceptor
}

test "an acceptor is saved and restored as it always was" {
  expect_saved_as(
    acceptor_after<Config>([]),
    `{"check":"00000000000000733f2f5863","state":{"id":1,` + setup_in_json + `}}`,
    "00000000000000286890173284802a4a50d85d76d7e0820e13df3083144cd1610d76c10ccb0203c10ccb"
      + "0246636f6e66696701e0",
  )

  expect_saved_as(
    acceptor_after<Config>([:prepare(later)]),
    `{"check":"000000000000009a9ec6b32d","state":{"id":1,`
      + setup_in_json
      + `,"promised":{"round":300,"proposer":-4}}}`,
    "00000000000000305b89768784802a4a50d85d76d7e0820e13df3083144cd1610d76c10ccb0203c10ccb"
      + "0246636f6e6669670182116730ad23192c01",
  )

  expect_saved_as(
    acceptor_after<Config>([:accept(proposal()), :prepare(later)]),
    `{"check":"00000000000000fcef34a4d7","state":{"id":1,`
      + setup_in_json
      + `,"promised":{"round":300,"proposer":-4},"accepted":`
      + `{"ballot":{"round":2,"proposer":7},"value":{"primary":"oslo"},"lineage":[[9,1],[7,2]]}}}`,
    "000000000000004a6df53f1184802a4a50d85d76d7839491e89162cb81f705446f736c6f82116730ad07"
      + "026409010702820e13df3083144cd1610d76c10ccb0203c10ccb0246636f6e6669670182116730ad2319"
      + "2c01",
  )
}

test "a round is saved and restored as it always was" {
  saved = `{"check":"000000000000000320f38484","state":300}`
  expect round_to_json(300) == saved and round_from_json(saved) == 300
}

const second_in_json = `{"number":2,"quorums":`
  + `{"acceptor_count":3,"prepare":{"at_least":2},"accept":{"at_least":2}},"text":"d,e,f"}`

const proposal_in_json =
  `{"ballot":{"round":2,"proposer":7},"value":{"primary":"oslo"},"lineage":[[9,1],[7,2]]}`

test "a membership is saved and restored as it always was" {
  saved = `{"check":"000000000000006bfe638eac","state":` + second_in_json + `}`
  expect membership_to_json(second) == saved and membership_from_json(saved) == second
}

test "a move's messages, and a later membership's, are written and read as they always were" {
  expect_written_as(
    request_of<Config>(:accept_move(proposal(), Box.of(second))),
    `{`
      + setup_in_json
      + `,"ask":{"accept_move":[`
      + proposal_in_json
      + `,`
      + second_in_json
      + `]}}`,
    "824a5060d0820e13df3083144cd1610d76c10ccb0203c10ccb0246636f6e666967c24275839491e89162"
      + "cb81f705446f736c6f82116730ad07026409010702835020766bd8f383144cd1610d76c10ccb0203c10c"
      + "cb020245642c652c66",
  )

  expect_written_as(
    reply(:promised_move(proposal(), Box.of(second))),
    `{`
      + setup_in_json
      + `,"acceptor":1,"ballot":{"round":2,"proposer":7},"answer":{"promised_move":[`
      + proposal_in_json
      + `,`
      + second_in_json
      + `]}}`,
    "8471154a50e8915f9d01820e13df3083144cd1610d76c10ccb0203c10ccb0246636f6e66696782116730"
      + "ad0702c2d48f839491e89162cb81f705446f736c6f82116730ad07026409010702835020766bd8f38314"
      + "4cd1610d76c10ccb0203c10ccb020245642c652c66",
  )

  expect_written_as(
    Request<Config> { setup: Setup.in_membership("config", second), ask: :prepare(later) },
    `{"setup":{"name":"config","settings":{"acceptor_count":3,"prepare":{"extended":`
      + `{"rule":{"at_least":2},"number":2,"text":"d,e,f"}},"accept":{"at_least":2}}},`
      + `"ask":{"prepare":{"round":300,"proposer":-4}}}`,
    "824a5060d0820e13df3083144cd1610d76c1ed7d84766bfdbc5ed1d8f302c10ccb02e045642c652c6603"
      + "c10ccb0246636f6e666967c1144c82116730ad23192c01",
  )
}

test "a query and its answers are written and read as they always were" {
  expect_written_as(
    request_of<Config>(:query(later)),
    `{` + setup_in_json + `,"ask":{"query":{"round":300,"proposer":-4}}}`,
    "824a5060d0820e13df3083144cd1610d76c10ccb0203c10ccb0246636f6e666967c12d8d82116730ad23192c01",
  )

  start = `{` + setup_in_json + `,"acceptor":1,"ballot":{"round":2,"proposer":7},"answer":`
  expect_written_as(
    reply(:holds(none)),
    start + `{"holds":null}}`,
    "8471154a50e8915f9d01820e13df3083144cd1610d76c10ccb0203c10ccb0246636f6e66696782116730"
      + "ad0702c1b770e0",
  )

  expect_written_as(
    reply(:holds(proposal())),
    start + `{"holds":` + proposal_in_json + `}}`,
    "8471154a50e8915f9d01820e13df3083144cd1610d76c10ccb0203c10ccb0246636f6e66696782116730"
      + "ad0702c1b770839491e89162cb81f705446f736c6f82116730ad07026409010702",
  )

  expect_written_as(
    reply(:holds_move(proposal(), Box.of(second))),
    start + `{"holds_move":[` + proposal_in_json + `,` + second_in_json + `]}}`,
    "8471154a50e8915f9d01820e13df3083144cd1610d76c10ccb0203c10ccb0246636f6e66696782116730"
      + "ad0702c2da6f839491e89162cb81f705446f736c6f82116730ad07026409010702835020766bd8f38314"
      + "4cd1610d76c10ccb0203c10ccb020245642c652c66",
  )
}

test "an acceptor that has accepted a move is saved and restored as it always was" {
  expect_saved_as(
    acceptor_after<Config>([:accept_move(proposal(), Box.of(second))]),
    `{"check":"0000000000000197828cba5a","state":{"id":1,"setup":{"name":"config","settings":`
      + `{"acceptor_count":3,"prepare":{"extended":{"rule":{"at_least":2},"number":1,"text":"","next":`
      + second_in_json
      + `}},"accept":{"at_least":2}}},"promised":{"round":2,"proposer":7},"accepted":`
      + proposal_in_json
      + `}}`,
    "0000000000000074e2e8636284802a4a50d85d76d7839491e89162cb81f705446f736c6f82116730ad07"
      + "026409010702820e13df3083144cd1610d76c1ed7d84766bfdbc5ed1d8f301c10ccb02835020766bd8f3"
      + "83144cd1610d76c10ccb0203c10ccb020245642c652c664003c10ccb0246636f6e6669670182116730ad"
      + "0702",
  )
}

// The samples in the next three tests are from a build that kept the groups that it read from JSON
// just as they were written, in any order and with any repeats.
const reordered = Quorums.of_groups(4, [[2, 3], [0, 1]], [[0, 2], [1, 3]]) catch _ {
  panic("it's fine")
}

const proposal_of_a = Proposal<Text> { ballot: earlier, value: "A", lineage: Map() }

test "a request and an acceptor with groups in another order are read as they were meant" {
  request = Request<Text> { setup: Setup("config", reordered), ask: :accept(proposal_of_a) }
  expect json.decode_saved<Request<Text>>(
    `{"setup":{"name":"config","settings":{"acceptor_count":4,`
      + `"prepare":{"one_of":[[2,3],[0,1]]},"accept":{"one_of":[[0,2],[1,3]]}}},`
      + `"ask":{"accept":{"ballot":{"round":2,"proposer":7},"value":"A","lineage":[]}}}`
  ) == request
  expect bytes.try_decode<Request<Text>>(
    from_hex(
      "824a5060d0820e13df3083144cd1610d76c14ca26242020342000104c14ca26242000242010346636f6e"
        + "666967c10d76839491e89162cb414182116730ad070260"
    )
  ) == request

  var acceptor = Acceptor<Text>.new(1, "config", reordered)
  _ = acceptor.handle(request, _ => {})
  in_json = `{"check":"00000000000000f3178d3fa2","state":{"id":1,"setup":{"name":"config",`
    + `"settings":{"acceptor_count":4,"prepare":{"one_of":[[2,3],[0,1]]},`
    + `"accept":{"one_of":[[0,2],[1,3]]}}},"promised":{"round":2,"proposer":7},`
    + `"accepted":{"ballot":{"round":2,"proposer":7},"value":"A","lineage":[]}}}`
  in_hex = "000000000000004a9bf521ae84802a4a50d85d76d7839491e89162cb414182116730ad070260820e13df"
    + "3083144cd1610d76c14ca26242020342000104c14ca26242000242010346636f6e6669670182116730ad"
    + "0702"
  quorums = each(
    reordered,
    json.decode<Quorums>(
      `{"acceptor_count":4,"prepare":{"one_of":[[2,3],[0,1]]},"accept":{"one_of":[[0,2],[1,3]]}}`
    ),
  )

  expect storage.from_json<Acceptor<Text>>(in_json, 1, "config", quorums) == acceptor
  expect storage.from_bytes<Acceptor<Text>>(from_hex(in_hex), 1, "config", quorums) == acceptor
}

const reordered_second = Membership.first(reordered).next(reordered, "b")

test "a membership with groups in another order is read as it was meant" {
  in_json = `{"check":"00000000000000831b5a3b78","state":{"number":2,`
    + `"quorums":{"acceptor_count":4,"prepare":{"one_of":[[3,2],[0,1],[2,3]]},`
    + `"accept":{"one_of":[[3,1,1],[0,2]]}},"text":"b"}}`
  in_hex = "835020766bd8f383144cd1610d76c14ca26342030242000142020304c14ca26243030101420002024162"
  expect membership_from_json(in_json) == reordered_second
  expect bytes.try_decode<Membership>(from_hex(in_hex)) == reordered_second
}

test "a later acceptor with groups in another order, and in its move, is read as it was meant" {
  var acceptor = Acceptor<Text>.in_membership(1, "config", reordered_second)
  ask: Ask<Text> = :accept_move(proposal_of_a, Box.of(reordered_second.next(reordered, "c")))
  _ = acceptor.handle(Request { setup: acceptor.setup, ask }, _ => {})
  in_json = `{"check":"00000000000001b27f6fdb1c","state":{"id":1,"setup":{"name":"config",`
    + `"settings":{"acceptor_count":4,`
    + `"prepare":{"extended":{"rule":{"one_of":[[3,2],[0,1],[2,3]]},"number":2,"text":"b",`
    + `"next":{"number":3,"quorums":{"acceptor_count":4,`
    + `"prepare":{"one_of":[[3,2],[0,1],[2,3]]},"accept":{"one_of":[[3,1,1],[0,2]]}},`
    + `"text":"c"}}},"accept":{"one_of":[[3,1,1],[0,2]]}}},"promised":{"round":2,`
    + `"proposer":7},"accepted":{"ballot":{"round":2,"proposer":7},"value":"A",`
    + `"lineage":[]}}}`
  in_hex = "0000000000000087149f751284802a4a50d85d76d7839491e89162cb414182116730ad070260820e13df"
    + "3083144cd1610d76c1ed7d84766bfdbc5ed1d8f302c14ca263420302420001420203835020766bd8f383"
    + "144cd1610d76c14ca26342030242000142020304c14ca26243030101420002034163416204c14ca26243"
    + "03010142000246636f6e6669670182116730ad0702"
  expect storage.from_json_in<Acceptor<Text>>(in_json, 1, "config", reordered_second) == acceptor
  expect storage.from_bytes_in<Acceptor<Text>>(from_hex(in_hex), 1, "config", reordered_second)
    == acceptor
}

// The parts of a message that matter here, as a build from before memberships declares them.
type RuleBeforeMoves = at_least(Size) | one_of(List<List<Size>>)
data SettingsBeforeMoves { acceptor_count: Size, prepare: RuleBeforeMoves, accept: RuleBeforeMoves }
data SetupBeforeMoves { name: Text, settings: SettingsBeforeMoves }
type AskBeforeMoves = prepare(Ballot) | accept(Proposal<Config>)
data RequestBeforeMoves is Bytes, Json { setup: SetupBeforeMoves, ask: AskBeforeMoves }

test "a build from before memberships refuses a move or a later membership, however it reads" {
  later_setup = Setup.in_membership("config", second)
  (request, is_read): (Request<Config>, Bool) = each(
    (request_of(:accept(proposal())), true),
    (request_of(:accept_move(proposal(), Box.of(second))), false),
    (Request { setup: later_setup, ask: :accept(proposal()) }, false),
  )

  expect (json.try_decode<RequestBeforeMoves>(json.encode(request)) is not none) == is_read
  expect (bytes.try_decode<RequestBeforeMoves>(bytes.encode(request)) is not none) == is_read
}

// A build from before plain reads has moves, and no queries. It mustn't take a query for a prepare
// request.
type AskBeforeReads =
  | prepare(Ballot)
  | accept(Proposal<Config>)
  | accept_move(Proposal<Config>, Membership)

data RequestBeforeReads is Bytes, Json { setup: Setup, ask: AskBeforeReads }

test "a build from before plain reads refuses a query, however it reads" {
  request = request_of<Config>(each(:prepare(later), :query(later)))
  is_read = request.ask is :prepare(_)
  expect (json.try_decode<RequestBeforeReads>(json.encode(request)) is not none) == is_read
  expect (bytes.try_decode<RequestBeforeReads>(bytes.encode(request)) is not none) == is_read
}

fn expect_refused<T: Owned + Json + Bytes<bytes.Anywhere>>(in_json: Str, in_hex: Str) {
  expect json.try_decode<T>(in_json) is none
  expect json.decode_saved<T>(in_json) fails
  expect bytes.try_decode<T>(from_hex(in_hex)) is none
}

fn expect_brought_over(acceptor: Acceptor<Config>, in_json: Str, in_hex: Str) {
  in_bytes = from_hex(in_hex)
  expect load_json<Config>(in_json) fails LoadError.damaged
  expect load_bytes<Config>(in_bytes) fails LoadError.damaged
  expect storage.from_old_json<Acceptor<Config>>(in_json, 1, "config", three) == acceptor
  expect storage.from_old_bytes<Acceptor<Config>>(in_bytes, 1, "config", three) == acceptor
  expect storage.from_old_json<Acceptor<Config>>(
    in_json,
    0,
    "config",
    three,
  ) fails LoadError.other_acceptor
  expect storage.from_old_bytes<Acceptor<Config>>(
    in_bytes,
    0,
    "config",
    three,
  ) fails LoadError.other_acceptor

  // One that was saved inside a user's own type is read as an OldAcceptor.
  saved = json.decode_saved<OldAcceptor<Config>>(in_json)
  expect bytes.try_decode<OldAcceptor<Config>>(in_bytes) == saved
  expect Acceptor.from_old(saved, "config", three) == acceptor
}

test "each request from before registers had names is refused" {
  expect_refused<Request<Config>>(
    `{"prepare":{"round":300,"proposer":-4}}`,
    "c1144c82116730ad23192c01",
  )

  expect_refused<Request<Config>>(
    `{"accept":{"ballot":{"round":2,"proposer":7},`
      + `"value":{"primary":"oslo"},"lineage":[[9,1],[7,2]]}}`,
    "c10d76839491e89162cb81f705446f736c6f82116730ad07026409010702",
  )
}

test "each reply from before registers had names is refused" {
  expect_refused<Reply<Config>>(
    `{"acceptor":1,"ballot":{"round":2,"proposer":7},"answer":{"promised":null}}`,
    "837115e8915f9d0182116730ad0702c176d7e0",
  )

  expect_refused<Reply<Config>>(
    `{"acceptor":1,"ballot":{"round":2,"proposer":7},"answer":{"promised":`
      + `{"ballot":{"round":2,"proposer":7},"value":{"primary":"oslo"},"lineage":[[9,1],[7,2]]}}}`,
    "837115e8915f9d0182116730ad0702c176d7839491e89162cb81f705446f736c6f82116730ad07026409010702",
  )

  expect_refused<Reply<Config>>(
    `{"acceptor":1,"ballot":{"round":2,"proposer":7},"answer":"accepted"}`,
    "837115e8915f9d0182116730ad0702c0802a",
  )

  expect_refused<Reply<Config>>(
    `{"acceptor":1,"ballot":{"round":2,"proposer":7},`
      + `"answer":{"refused":{"round":300,"proposer":-4}}}`,
    "837115e8915f9d0182116730ad0702c14fb182116730ad23192c01",
  )
}

test "an acceptor from before registers had names is refused, until it's brought over" {
  expect_brought_over(acceptor_after<Config>([]), `{"id":1}`, "83802ad85d76d7e001e0")

  expect_brought_over(
    acceptor_after<Config>([:prepare(later)]),
    `{"id":1,"promised":{"round":300,"proposer":-4}}`,
    "83802ad85d76d7e00182116730ad23192c01",
  )

  expect_brought_over(
    acceptor_after<Config>([:accept(proposal()), :prepare(later)]),
    `{"id":1,"promised":{"round":300,"proposer":-4},"accepted":`
      + `{"ballot":{"round":2,"proposer":7},"value":{"primary":"oslo"},"lineage":[[9,1],[7,2]]}}`,
    "83802ad85d76d7839491e89162cb81f705446f736c6f82116730ad070264090107020182116730ad23192c01",
  )
}

test "a round from before registers had names is refused, until it's brought over" (round: Round) {
  for saved in [bytes.encode(round), json.encode(round).into_bytes()] {
    expect round_from_json(saved) fails LoadError.damaged
    expect round_from_old(saved) == round
  }
}

// Machines that ranked two ballots differently could commit different values.
test "ballots are ranked by round and then by proposer" (a: Ballot, b: Ballot) {
  expect (a < b) == ((a.round, a.proposer) < (b.round, b.proposer))
}
