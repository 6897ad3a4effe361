// These tests run the real main on a simulated network, disk and clock.
import json
import random
import time
import server/scenarios {
  checkpoint, close, kill, move_clock, power_loss, send_sigterm, set_disk_fault, start,
  udp_connect_to, write_bytes,
}
import ./helpers { edits_of, fleet_secret, signed }
import ./model
import ./report { Edit, Header, Kind, Part, PartNumber }

with scenarios

const token = "0123456789abcdef"
const bobs_token = "fedcba9876543210"

const addresses: List<Text> = ["--reports", "127.0.0.1:8091", "--admin", "127.0.0.1:8090"]

fn with_server(scenario: fn()) {
  secrets: List<Text> = ["ADMIN_TOKENS=ann:{token},bob:{bobs_token}", "FLEET_SECRET={fleet_secret}"]
  scenarios.run(main, settings: (addresses + secrets).map(it => it[..]), scenario)
}

// web1 has sent a snapshot in the role web, dated D1.
fn with_web_role(scenario: fn()) {
  with_server(() => {
    expect_saved("web1", 1, "D1", :snapshot("web"), "a=1")
    scenario()
  })
}

// Starts the server again with these variables, as "NAME=value", or options. Returns the exit
// codes, which are empty if it's running.
fn start_with(settings: [Text]) -> List<Int> {
  since = checkpoint()
  start(addresses + settings)
  since.exit_codes()
}

// ## Dates

// D1 stands for the start of 1 January 2026, D2 for the next day, and so on. The server's clock
// starts on 1 March 2027.
fn with_dates(line: Str) -> Text {
  line.split(' ')
    .map(word => match word.strip_prefix("D")?.to_int() {
      some(day) => Text("2026-01-{day.zero_pad(2)}T00:00:00Z")
      none => word
    })
    .join(" ")
}

// `date` is a day such as D1, or is in RFC 3339.
fn moment(date: Str) -> Moment { time.parse(with_dates(date)) else panic("it's a date") }

// ## Playing a host

// `edits` is as for `edits_of`.
fn part_on(
  date: Str,
  kind: Kind,
  edits: Str,
  position: PartNumber = 1,
  part_count: PartNumber = 1,
) -> Part {
  Part { header: Header { time: moment(date), kind, part_count }, position, edits: edits_of(edits) }
}

// With no part, it's signed but malformed.
fn datagram_of(host: Str, number: Int, part: Part?) -> List<u8> {
  Part { header, position, edits } = part else return signed(host, "report {host} {number} garbled")
  kind: Text = if header.kind is :snapshot(role) { "snapshot {role}" } else { "change" }
  head = "report {host} {number} {position}/{header.part_count} {time.format(header.time)} {kind}"
  signed(host, "{head}\n{edits.map(it => edit_line(it)).join("")}")
}

fn edit_line(one: Edit) -> Text {
  if one.value is some(value) { "set {one.setting} {value}\n" } else { "unset {one.setting}\n" }
}

// Sends a datagram from the named socket, and returns the reply, or "" if there isn't one.
fn send_datagram(socket: Str, bytes: [u8]) -> Text {
  udp_connect_to(socket, 8091)
  write_bytes(socket, bytes, 5s).bytes().utf8_lossy().trim_end()
}

fn send(
  host: Str,
  number: Int,
  date: Str,
  kind: Kind,
  edits: Str,
  position: PartNumber = 1,
  part_count: PartNumber = 1,
) -> Text {
  send_datagram(host, datagram_of(host, number, part_on(date, kind, edits, position, part_count)))
}

fn expect_saved(
  host: Str,
  number: Int,
  date: Str,
  kind: Kind,
  edits: Str,
  position: PartNumber = 1,
  part_count: PartNumber = 1,
) {
  reply = send(host, number, date, kind, edits, position, part_count)
  expect reply == "saved {host} {number} {position}"
}

// ## Playing an administrator

// Signs in on a new connection, and returns the answers to the lines of `question`.
fn ask(question: Str, own_token: Str = token, socket: Str = "admin") -> Text {
  reply =
    write_bytes(socket, "auth {own_token}\n{with_dates(question)}\n", 10s).bytes().utf8_lossy()
  close(socket)
  reply.trim_prefix("ok 0\n").trim_end()
}

fn expect_answer(question: Str, lines: [Str]) {
  expect ask(question) == "ok {lines.size}\n{lines.map(line => with_dates(line)).join("\n")}"
}

// ## Sessions

test "a new register has no hosts" {
  with_server(() => { expect ask("hosts") == "ok 0" })
}

test "nothing is answered without a token" {
  with_server(() => {
    reply = write_bytes("stranger", "{each("hosts", "auth", "auth ", "auth wrong")}\nhosts\n", 5s)
    expect reply.bytes() == "error denied\n"
    expect reply.is_closed()
  })
}

test "a mistyped question doesn't end the session" {
  with_server(() => {
    expect ask("hots\nsettings web1\nhosts") == "error bad-question\nerror unknown-host\nok 0"
  })
}

test "the longest question is answered, and an overlong line ends the session" {
  with_server(() => {
    longest = "history {"h".repeat(253)} {"s".repeat(512)} at 2027-01-01T00:00:00.000000+01:00"
    expect ask(longest) == "error unknown-host"
    expect ask("{"x".repeat(65_536)}\nhosts") == "error bad-question\nok 0"
    expect ask("{"x".repeat(65_537)}\nhosts") == "error bad-question"
  })
}

test "a line has less room before signing in" {
  with_server(() => {
    (size, refusal) = each((1_024, "error denied\n"), (1_025, "error bad-question\n"))
    reply = write_bytes("stranger", "{"x".repeat(size)}\n", 5s)
    expect reply.bytes() == refusal and reply.is_closed()
  })
}

test "a shutdown doesn't wait for an idle administrator" {
  with_server(() => {
    expect write_bytes("admin", "auth {token}\n", 1s).bytes() == "ok 0\n"
    since = checkpoint()
    send_sigterm()
    expect since.exit_codes() == [0] and checkpoint().at - since.at < 1000
  })
}

// ## Receiving reports

test "a report is acknowledged or refused" {
  with_server(() => {
    expect_saved("web1", 3, "D5", :snapshot("web"), "a=1", 2, 2)
    expect send("web1", 3, "D5", :snapshot("web"), "a=2", 2, 2)
      == "refused web1 3 conflict highest 3"
    expect send("web1", 2, "D6", :change, "a=2") == "refused web1 2 out-of-order highest 3"
    expect send("web1", 4, "2029-01-01T00:00:00Z", :change, "a=2")
      == "refused web1 4 in-future highest 4"
    expect send("web1", 4, "D6", :change, "a={"x".repeat(9_000)}")
      == "refused web1 4 malformed highest 4"
    expect ask("hosts") == "ok 1\nweb1 - uncertain no-snapshot missing 1-4 conflict 3"
  })
}

test "a signed report whose first line isn't UTF-8 is refused, and leaves a gap" {
  with_server(() => {
    expect_saved("web1", 1, "D1", :snapshot("web"), "a=1")
    body = concat([with_dates("report web1 2 1/1 D2 snapshot caf"), [0xe9], "\nset a 2\n"])
    expect send_datagram("web1", signed("web1", body)) == "refused web1 2 malformed highest 2"
    expect ask("hosts") == "ok 1\nweb1 web uncertain missing 2"
  })
}

// Ends the signature's line with CR LF, which leaves the signature right.
fn with_cr_after_signature(bytes: [u8]) -> List<u8> { concat([bytes[..64], "\r", bytes[64..]]) }

test "every line of a datagram may end with CR LF, and is signed as it's sent" {
  with_server(() => {
    expect_saved("win1", 1, "D1", :snapshot("win"), "x=1")
    body = with_dates("report win1 2 1/1 D2 change\r\nset x 2\r\n")
    expect send_datagram("win1", with_cr_after_signature(signed("win1", body))) == "saved win1 2 1"
    expect_answer("settings win1 at D3", ["win1 win certain", `set x "2"`])

    expect_saved("win1", 2, "D2", :change, "x=2")
    converted = datagram_of("win1", 3, part_on("D3", :change, "x=3")).replace("\n", "\r\n")
    expect send_datagram("win1", converted) == ""
    expect_answer("settings win1 at D3", ["win1 win certain", `set x "2"`])
  })
}

test "a host whose name isn't valid is told so, if it signs under that name" {
  with_server(() => {
    expect_saved("win1", 1, "D1", :snapshot("win"), "x=1")
    before = ask("hosts")
    body = with_dates("report Win1 3 1/1 D3 snapshot win\n")
    expect send_datagram("Win1", signed("Win1", body)) == "refused Win1 3 bad-name"
    expect send_datagram("Win1", signed("win1", body)) == ""
    expect ask("hosts") == before

    // This refusal writes nothing, so it never meets the fault.
    set_disk_fault(:full, optional: true)
    expect send_datagram("Win1", signed("Win1", body)) == "refused Win1 3 bad-name"
  })
}

fn draw_name(edit rng: random.Rng) -> List<u8> {
  var name = List.filled([1, 2, 4, 253, 254][rng.below(5)], u8('w'))
  odd: List<u8> = ['0', '-', '_', '.', 'W', '!', '~', '/', '"', '*', 0, 0x1b, 0x7f, 0xe9]
  for _ in 0..rng.below(3) { name[rng.below(name.size)] = odd[rng.below(odd.size)] }
  if rng.below(8) == 0 { concat([name, "é"]) } else { name }
}

test "a datagram is answered exactly when it's signed for a printable name and a number" (
  seed: u32,
) {
  var rng = random.new(seed)
  with_server(() => {
    for _ in 0..10 {
      name = draw_name(edit rng)
      number = [0, 1, 7, 1_000_000_000_000_000_000, 1_000_000_000_000_000_001][rng.below(5)]
      rests = [
        concat([""]),
        concat(["\r\n"]),
        concat([with_dates(" 1/1 D1 snapshot web\nset a 1\n")]),
        concat([" ", [0xff], "\n", "x".repeat(9_000)]),
      ]
      signer = if rng.below(4) == 0 { name.lower_ascii() } else { name }
      bytes = signed(signer, concat(["report ", name, " {number}", rests[rng.below(rests.size)]]))
      before = ask("hosts")
      reply = send_datagram("socket", bytes)

      is_printable = name.size <= 253 and name.all(c => 0x21 <= c <= 0x7e)
      is_valid = name.all(c => c is 'a'..='z' | '0'..='9' | '.' | '_' | '-')
      subject = "{name.utf8_lossy()} {number}"
      expect reply.size + 1 < bytes.size
      if signer != name or not is_printable or not (1 <= number <= 1_000_000_000_000_000_000) {
        expect reply == "" and ask("hosts") == before
      } else if is_valid {
        expect reply.contains(" {subject} ") and not reply.contains("bad-name")
      } else {
        expect reply == "refused {subject} bad-name" and ask("hosts") == before
      }
    }
  })
}

test "a datagram without its host's signature gets no reply, and leaves no trace" {
  with_server(() => {
    body = with_dates("report web1 1 1/1 D1 snapshot web\n")
    for bytes in [signed("web2", body), concat(["\n", body]), concat([body])] {
      expect send_datagram("stranger", bytes) == ""
    }

    expect ask("hosts") == "ok 0"
  })
}

test "the server doesn't start with a secret that could be guessed" {
  with_server(() => {
    send_sigterm()
    expect start_with(["FLEET_SECRET={each("", "short")}"]) == [2]
  })
}

fn is_saved_under(secret: [u8]) -> Bool {
  body = with_dates("report web1 1 1/1 D1 snapshot web\n")
  send_datagram("web1", signed("web1", body, secret)) == "saved web1 1 1"
}

test "the server doesn't start with a secret that isn't UTF-8, and says why" {
  with_server(() => {
    send_sigterm()
    for secret in [concat(["caf", [0xe9], "-0123456789abcdef"]), List.filled(4, u8(0xff))] {
      since = checkpoint()
      expect start_with(["FLEET_SECRET={system.decode_file_name(secret)}"]) == [2]
      expect since.was_logged("FLEET_SECRET isn't UTF-8") and not since.was_logged("0123456789")
    }

    expect start_with(["FLEET_SECRET=café-0123456789abcdef"]).is_empty()
    expect is_saved_under("café-0123456789abcdef")
  })
}

// U+10FEE9 is UTF-8 like any other character, but is also how the environment gives the byte E9.
test "it starts exactly when the secret is 16 bytes of UTF-8, and then takes reports" (seed: u32) {
  var rng = random.new(seed), secret = List<u8>()
  characters = ["z", " ", "é", "\u{fffd}", "\u{10fee9}", "\u{10ffff}"].map(it => concat([it]))
  broken: List<List<u8>> = [[0xff], [0xe9], [0x80], [0xc0, 0xaf], [0xed, 0xa0, 0x80]]
  size = [4, 12, 15, 16, 17, 80][rng.below(6)]
  while secret.size < size {
    pieces = if rng.below(20) == 0 { broken } else { characters }
    secret.extend(pieces[rng.below(pieces.size)])
  }

  with_server(() => {
    kill()
    since = checkpoint()
    exit_codes = start_with(["FLEET_SECRET={system.decode_file_name(secret)}"])
    if secret.size >= 16 and secret.utf8() is not none {
      expect exit_codes.is_empty() and is_saved_under(secret)
    } else {
      expect exit_codes == [2] and since.was_logged("FLEET_SECRET")
    }

    expect not since.was_logged(system.decode_file_name(secret))
  })
}

test "the server doesn't start with a token that could be guessed" {
  with_server(() => {
    kill()
    expect start_with(["ADMIN_TOKENS=ann:0123456789abcdef,bob:0123456789abcde"]) == [2]
    expect start_with(["ADMIN_TOKENS=ann:0123456789abcdef"]) == []
    expect ask("hosts") == "ok 0"
  })
}

// A token of exactly this many bytes, from the characters that can be written in that form.
fn draw_token(edit rng: random.Rng, index: Int, size: Int, is_json: Bool) -> Text {
  pieces: List<Text> = if is_json { ["z", ":", "é", ",", "\"", "\\"] } else { ["z", ":", "é"] }
  var drawn = "{index}"
  while drawn.size < size {
    piece = pieces[rng.below(pieces.size)]
    if drawn.size + piece.size <= size { drawn.add(piece) }
  }

  drawn
}

test "however the tokens are written, it starts exactly when each has 16 bytes" (seed: u32) {
  var rng = random.new(seed)
  is_json = rng.below(2) == 0
  tokens = List.filled_by(1 + rng.below(3), index => {
    draw_token(edit rng, index, [1, 8, 15, 16, 16, 17, 40][rng.below(7)], is_json)
  })

  name = ["ann", "an-administrator-with-a-long-name"][rng.below(2)]
  listed: Text = if is_json {
    members = tokens.map(it => "{json.quote(it).replace("z", `\u007a`)}: \"{name}\"")
    "{" ".repeat(rng.below(2))}\{{members.join(", ")}}"
  } else {
    tokens.map(it => "{name}:{it}").join(",")
  }

  with_server(() => {
    kill()
    since = checkpoint()
    exit_codes = start_with(["ADMIN_TOKENS={listed}"])
    if tokens.all(it => it.size >= 16) {
      expect exit_codes.is_empty()
      for each_token in tokens {
        expect write_bytes("admin", "auth {each_token}\n", 1s).bytes() == "ok 0\n"
        close("admin")
      }
    } else {
      expect exit_codes == [2] and not since.output().contains("listening")
      expect since.was_logged("error: set each token in ADMIN_TOKENS")
    }

    expect not tokens.any(it => it.size >= 8 and since.was_logged(it))
  })
}

test "a report that can't be saved isn't acknowledged" {
  with_server(() => {
    set_disk_fault(:full)
    expect send("web1", 1, "D1", :snapshot("web"), "a=1") == "try-later web1 1"
    expect ask("hosts") == "ok 0"

    set_disk_fault(:ok)
    expect_saved("web1", 1, "D1", :snapshot("web"), "a=1")
  })
}

test "when different reports with one number arrive at once, only one is saved" {
  with_server(() => {
    replies = simulate(only: [], () => tasks.map_index(3, i => {
      send_datagram("socket-{i}", datagram_of("web1", 1, part_on("D1", :snapshot("web"), "a={i}")))
    }))

    conflict = "refused web1 1 conflict highest 1"
    expect replies.sorted() == [conflict, conflict, "saved web1 1 1"]
    expect ask("hosts") == "ok 1\nweb1 web uncertain conflict 1"
  })
}

// The report is sent twice at once, since a repeat mustn't be acknowledged before the first is
// safe.
test "whatever fails, a report that was acknowledged is kept" {
  with_server(() => {
    bytes = datagram_of("web1", 1, part_on("D1", :snapshot("web"), "a=1"))
    replies = simulate(() => tasks.map_index(2, i => send_datagram("socket-{i}", bytes)))
    power_loss()
    start([])
    answer = ask("settings web1")
    was_kept = answer == "ok 2\nweb1 web certain\nset a \"1\""
    expect was_kept or (answer == "error unknown-host" and not replies.has("saved web1 1 1"))
  })
}

test "parts that arrive at once make one snapshot" {
  with_server(() => {
    replies = simulate(only: [], () => tasks.map_index(3, i => {
      bytes = datagram_of("web1", 1, part_on("D1", :snapshot("web"), "last={i}", i + 1, 3))
      send_datagram("socket-{i}", bytes)
    }))

    expect replies == ["saved web1 1 1", "saved web1 1 2", "saved web1 1 3"]
    expect ask("settings web1") == "ok 2\nweb1 web certain\nset last \"2\""
  })
}

// ## Conflicts

test "a reinstalled host is uncertain until it sends a newer snapshot" {
  with_server(() => {
    expect_saved("web1", 1, "D1", :snapshot("web"), "a=1")
    reinstalled = datagram_of("web1", 1, part_on("D2", :snapshot("web"), "a=2"))
    expect send_datagram("web1", reinstalled) == "refused web1 1 conflict highest 1"
    expect_saved("web1", 2, "D3", :change, "b=1")
    for _ in 0..2 {
      expect_answer("settings web1", ["web1 web uncertain conflict 1", `set a "1"`, `set b "1"`])
      expect_answer("settings web1 at 2026-01-01T12:00:00Z", ["web1 web certain", `set a "1"`])
      kill()
      start([])
    }

    expect_saved("web1", 3, "D4", :snapshot("web"), "a=2 b=1")
    for _ in 0..2 {
      expect_answer("hosts", ["web1 web certain"])
      expect_answer("history web1 a", [`D1 web "1"`, "D2 web uncertain", `D4 web "2"`])
      move_clock(24h * 400)
      expect send_datagram("web1", reinstalled) == "refused web1 1 conflict highest 3"
    }
  })
}

test "a host that reuses a change's number doesn't vote until it sends a whole snapshot" {
  with_server(() => {
    for (host, edits) in [("db1", "port=22"), ("db2", "port=22"), ("db3", "port=2222")] {
      expect_saved(host, 1, "D1", :snapshot("db"), edits)
    }

    expect_saved("db1", 2, "D2", :change, "")
    expect send("db1", 2, "D3", :change, "port=23") == "refused db1 2 conflict highest 2"
    expect_answer("drift db", [
      "role db voters 2 uncertain 1",
      "abstains db1 db uncertain conflict 2",
      `split port "22" "2222" votes 1/2`,
    ])

    expect_saved("db1", 4, "D4", :change, "")
    expect_answer("unusual db1", ["db1 db uncertain missing 3 conflict 2"])
    expect_saved("db1", 3, "D3", :change, "")
    expect_answer("unusual db1", ["db1 db uncertain conflict 2"])

    expect_saved("db1", 5, "D5", :snapshot("db"), "port=22", 1, 2)
    expect_answer("unusual db1", ["db1 db uncertain missing 5 conflict 2"])
    expect_saved("db1", 5, "D5", :snapshot("db"), "", 2, 2)
    expect_answer("unusual db1", ["db1 db certain", "role db voters 3 uncertain 0"])
    expect_answer("unusual db3", [
      "db3 db certain",
      "role db voters 3 uncertain 0",
      `differs port "2222" votes 1/3 normal "22" votes 2/3 since D5 vote-changed`,
    ])
  })
}

test "a refused snapshot that's saved under a higher number leaves no uncertain stretch" {
  with_server(() => {
    expect_saved("app1", 1, "D1", :snapshot("app"), "a=1")
    for number in each([1, 2], [2, 1]) {
      reply = send("app1", number, "D2", :snapshot("app"), "a=2")
      expect reply.starts_with(if number == 1 { "refused app1 1 conflict" } else { "saved app1 2" })
    }

    expect_answer("history app1 a", [`D1 app "1"`, `D2 app "2"`])

    far_ahead = send("app1", 2, "2099-01-01T00:00:00Z", :change, "")
    expect far_ahead == "refused app1 2 in-future highest 2"
    expect_answer("hosts", ["app1 app certain"])
  })
}

// It's sent twice at once, since a repeat mustn't be refused before the first's effect is safe.
test "whatever fails, a conflict that was refused is kept" {
  with_server(() => {
    expect_saved("web1", 1, "D1", :snapshot("web"), "a=1")
    bytes = datagram_of("web1", 1, part_on("D2", :snapshot("web"), "a=2"))
    replies = simulate(() => tasks.map_index(2, i => send_datagram("socket-{i}", bytes)))
    power_loss()
    start([])
    answer = ask("hosts")
    was_refused = replies.has("refused web1 1 conflict highest 1")
    was_kept = answer == "ok 1\nweb1 web uncertain conflict 1"
    expect was_kept or (answer == "ok 1\nweb1 web certain" and not was_refused)
  })
}

test "a conflict that can't be saved isn't refused" {
  with_server(() => {
    expect_saved("web1", 1, "D1", :snapshot("web"), "a=1")
    set_disk_fault(:full)
    expect send("web1", 1, "D2", :snapshot("web"), "a=2") == "try-later web1 1"
    set_disk_fault(:ok)
    expect send("web1", 1, "D2", :snapshot("web"), "a=2") == "refused web1 1 conflict highest 1"
    expect_answer("hosts", ["web1 web uncertain conflict 1"])
  })
}

// ## Waivers

test "a command is acknowledged or refused, and a refusal doesn't end the session" {
  with_web_role(() => {
    expect ask("ignore db a \"x\"\nwithdraw 1\nwithdraw 0\nignore web a\nignore web a \"x\"")
      == "error unknown-role\nerror unknown-waiver\nerror unknown-waiver\nerror bad-question\n"
        + "ok 1\nwaiver 1"
    expect ask(`ignore web a until D1 "x"`) == "error bad-question"
    expect_answer(`accept web * a absent "x"`, ["waiver 2"])
    for _ in 0..2 { expect_answer("withdraw 1", ["withdrawn 1"]) }
  })
}

test "a command that can't be saved isn't acknowledged" {
  with_web_role(() => {
    for (line, reply) in [(`ignore web a "x"`, "waiver 1"), ("withdraw 1", "withdrawn 1")] {
      set_disk_fault(:full)
      before = ask("waivers web")
      expect ask(line) == "error try-later"
      expect ask("waivers web") == before
      set_disk_fault(:ok)
      expect_answer(line, [reply])
    }
  })
}

// Lists a role's waivers, with T for each time that the server's clock gave.
fn waivers_of(role: Str, at: Str = "") -> List<Text> {
  lines = ask("waivers {role} {at}").lines()
  expect lines[0] == "ok {lines.size - 1}"
  lines[1..].map(line => {
    line.split(' ').map(word => if word.starts_with("2027-03-01T") { "T" } else { word }).join(" ")
  })
}

const administrators: List<(Text, Text)> = [("ann", token), ("bob", bobs_token)]

// ann and bob each send a line at the same time. Returns their replies.
fn ask_together(line: Str) -> List<Text> {
  tasks.map_index(2, i => ask(line, administrators[i].1, socket: administrators[i].0))
}

test "waivers that are made at once get their own numbers, and one withdrawal stands" {
  with_web_role(() => {
    (made, withdrawn) = simulate(only: [], () => {
      (ask_together(`ignore web a "x"`), ask_together("withdraw 1"))
    })

    expect made.sorted() == ["ok 1\nwaiver 1", "ok 1\nwaiver 2"]
    expect withdrawn == ["ok 1\nwithdrawn 1", "ok 1\nwithdrawn 1"]
    (first, second) = if made[0].ends_with("1") { ("ann", "bob") } else { ("bob", "ann") }
    listed = waivers_of("web")
    expect listed[0].replace(`withdrawn by "bob"`, `withdrawn by "ann"`)
      == "waiver 1 ended ignore web a from T \"x\" by \"{first}\" T withdrawn by \"ann\" T"
    expect listed[1..] == ["waiver 2 active ignore web a from T \"x\" by \"{second}\" T"]
  })
}

test "whatever fails, a waiver that was acknowledged is kept" {
  with_web_role(() => {
    replies = simulate(() => ask_together(`ignore web a "x"`))
    power_loss()
    start([])

    // A fault may set the clock back, and by that clock the waiver would be pending.
    listed = waivers_of("web", "at 2028-01-01T00:00:00Z")
    for i, reply in replies {
      number = reply.strip_prefix("ok 1\nwaiver ") else continue
      name = administrators[i].0
      expect listed.has("waiver {number} active ignore web a from T \"x\" by \"{name}\" T")
    }
  })
}

// It's sent twice at once, since a repeat mustn't be acknowledged before the first is safe.
test "whatever fails, a withdrawal that was acknowledged is kept" {
  with_web_role(() => {
    expect_answer(`ignore web a "x"`, ["waiver 1"])
    standing = ask("waivers web")
    replies = simulate(() => ask_together("withdraw 1"))
    power_loss()
    start([])
    answer = ask("waivers web")
    was_kept = answer.starts_with("{standing.replace("active", "ended")} withdrawn by ")
    expect was_kept or (answer == standing and not replies.has("ok 1\nwithdrawn 1"))
  })
}

test "a waiver is in force at once, though the clock was set back just before it" {
  with_web_role(() => {
    move_clock(each(-30s, -2h))
    expect_answer(`ignore web a "x"`, ["waiver 1"])
    expect waivers_of("web") == [`waiver 1 active ignore web a from T "x" by "ann" T`]
  })
}

test "a withdrawn waiver doesn't come back when the clock is set back" {
  with_web_role(() => {
    expect_answer(`ignore web a from D1 "x"`, ["waiver 1"])
    expect_answer("withdraw 1", ["withdrawn 1"])
    before = ask("waivers web")
    move_clock(-2h)
    expect_answer("withdraw 1", ["withdrawn 1"])
    expect ask("waivers web") == before and before.contains("waiver 1 ended ")
  })
}

fn states_in(listed: [Text]) -> Text { listed.map(line => line.words().list()[2]).join(" ") }

const edge_waivers: List<Text> = [
  `ignore edge net/* from D2 "per host"`,
  `accept edge eu* ntp "eu" from D2 "local time server"`,
  `accept edge us3 root "yes" from D5 until D8 "repair"`,
  `accept edge us2 net/rack "r2" from D1 "moved"`,
]

const all_vote = "role edge voters 5 uncertain 0"
const root_differs = `differs root "yes" votes 2/5 normal "no" votes 3/5`

// Five hosts each have their own name and their region's time server. us2 is in another rack, and
// eu1 and us3 allow root from D5. The first `waiver_count` of `edge_waivers` have been made.
fn with_edge_role(waiver_count: Size, scenario: fn()) {
  with_server(() => {
    for host in ["eu1", "eu2", "us1", "us2", "us3"] {
      rack = if host == "us2" { "r2" } else { "r1" }
      edits = "net/name={host} ntp={host[..2]} root=no net/rack={rack}"
      expect_saved(host, 1, "D1", :snapshot("edge"), edits)
    }

    for host in ["eu1", "us3"] { expect_saved(host, 2, "D5", :change, "root=yes") }
    make_edge_waivers(waiver_count)
    scenario()
  })
}

fn make_edge_waivers(count: Size) {
  for index, line in edge_waivers[..count] { expect_answer(line, ["waiver {index + 1}"]) }
}

test "an ignore hides what it matches, but not before its start, or from a question for all" {
  with_edge_role(waiver_count: 1, () => {
    expect_answer("normal edge", [
      all_vote,
      `normal ntp "us" votes 3/5`,
      `normal root "no" votes 3/5`,
      "waiver 1 hides 2",
    ])
    expect_answer("unusual us2", ["us2 edge certain", all_vote, "waiver 1 hides 1"])
    for question in ["unusual us2 at D1", "unusual us2 all"] {
      expect_answer(question, [
        "us2 edge certain",
        all_vote,
        `differs net/rack "r2" votes 1/5 normal "r1" votes 4/5 since D1 joined`,
      ])
    }
  })
}

test "drift groups hosts by what isn't waived, unless it's asked for all" {
  with_edge_role(waiver_count: 0, () => {
    unwaived = ask("drift edge")
    expect unwaived.lines()[2].starts_with("split net/name ")
    expect unwaived.lines().filter(it => it.starts_with("group "))
      == ["group eu1", "group eu2", "group us2", "group us3"]

    make_edge_waivers(2)
    expect_answer("drift edge", [
      all_vote,
      "group eu1 us3",
      "  {root_differs}",
      "waiver 1 hides 2",
      "waiver 2 hides 2",
    ])
    expect ask("drift edge all") == unwaived
  })
}

test "an accept hides a difference only until its end" {
  with_edge_role(waiver_count: 3, () => {
    expect_answer("unusual us3 at D5", ["us3 edge certain", all_vote, "waiver 3 hides 1"])
    for question in ["unusual us3 at D8", "unusual us3"] {
      expect_answer(question, [
        "us3 edge certain",
        all_vote,
        "{root_differs} since D5 host-changed",
      ])
    }
  })
}

test "an accept stops hiding a difference when the host's value changes" {
  with_edge_role(waiver_count: 3, () => {
    expect_saved("eu2", 2, "D9", :change, "ntp=pool")
    expect_answer("unusual eu2", [
      "eu2 edge certain",
      all_vote,
      `differs ntp "pool" votes 1/5 normal "us" votes 3/5 since D1 joined`,
    ])
  })
}

// eu2 changes its time server on D9, and us1 and us2 are uncertain from D10.
fn unsettle_edge_role() {
  expect_saved("eu2", 2, "D9", :change, "ntp=pool")
  for host in ["us1", "us2"] {
    expect_saved(host, 2, "D10", :change, "")
    expect_saved(host, 4, "D11", :change, "")
  }
}

const unsettled_drift = [
  "role edge voters 3 uncertain 2",
  "abstains us1 edge uncertain missing 3",
  "abstains us2 edge uncertain missing 3",
  `split ntp "eu" "pool" "us" votes 1/3`,
  "group eu2",
  `  differs root "no" votes 1/3 normal "yes" votes 2/3`,
  "waiver 1 hides 1",
]

test "no waiver hides an uncertain host, and an accept hides no split" {
  with_edge_role(waiver_count: 3, () => {
    unsettle_edge_role()
    expect_answer("drift edge", unsettled_drift)
  })
}

test "what's hidden counts for the lowest waiver that was in force at the time asked about" {
  with_edge_role(waiver_count: 4, () => {
    unsettle_edge_role()
    expect_answer("unusual us2 at D1", ["us2 edge certain", all_vote, "waiver 4 hides 1"])
    expect_answer("unusual us2 at D2", ["us2 edge certain", all_vote, "waiver 1 hides 1"])
  })
}

// The role is unsettled, bob and then ann have withdrawn waiver 1, and the server has been killed
// since.
fn with_withdrawal(scenario: fn()) {
  with_edge_role(waiver_count: 4, () => {
    unsettle_edge_role()
    for each_token in [bobs_token, token] {
      expect ask("withdraw 1", each_token) == "ok 1\nwithdrawn 1"
    }

    kill()
    start([])
    scenario()
  })
}

test "a withdrawn waiver hides nothing now, but still does in the past" {
  with_withdrawal(() => {
    uncovered = `split net/name "eu1" "eu2" "us3" votes 1/3`
    expect_answer("drift edge", unsettled_drift[..3] + [uncovered] + unsettled_drift[3..6])
    expect_answer("drift edge at D12", unsettled_drift)
  })
}

test "waivers gives each one's state at the time asked about, and who first withdrew it" {
  with_withdrawal(() => {
    listed = waivers_of("edge")
    expect states_in(listed) == "ended active ended active"
    expect listed[0] == with_dates(
      `waiver 1 ended ignore edge net/* from D2 "per host" by "ann" T withdrawn by "bob" T`
    )
    expect listed[2] == with_dates(
      `waiver 3 ended accept edge us3 root "yes" from D5 until D8 "repair" by "ann" T`
    )
    expect states_in(waivers_of("edge", "at D4")) == "active active pending active"
  })
}

test "a command that's refused changes no waiver, and takes no number" {
  with_withdrawal(() => {
    before = ask("waivers edge")
    expect ask(`ignore nope a "x"`) == "error unknown-role"
    expect ask("withdraw 5") == "error unknown-waiver"
    for line in [
      `ignore edge a`,
      `ignore edge a ""`,
      `accept edge eu1 root yes "x"`,
      `ignore edge a from D2 until D2 "x"`,
      `withdraw 2 at D2`,
    ] {
      expect ask(line) == "error bad-question"
    }

    expect write_bytes("stranger", "ignore edge * \"x\"\n", 5s).bytes() == "error denied\n"
    expect ask("waivers edge") == before
    expect_answer(`ignore edge a "x"`, ["waiver 5"])
  })
}

test "a long value that's accepted is hidden from the very next question, but not in the past" {
  with_withdrawal(() => {
    banner = "x".repeat(5_000)
    expect_saved("eu1", 3, "D13", :change, "motd={banner}")
    at_once = ask("accept edge eu1 motd \"{banner}\" \"banner\"\nunusual eu1")
    expect at_once
      == "ok 1\nwaiver 5\nok 3\neu1 edge certain\nrole edge voters 3 uncertain 2\n"
        + "waiver 5 hides 1"
    expect_answer("unusual eu1 at D13", [
      "eu1 edge certain",
      "role edge voters 3 uncertain 2",
      "differs motd \"{banner}\" votes 1/3 normal absent votes 2/3 since D13 host-changed",
    ])
  })
}

// ## Silence

test "the limit for silence is a whole number of days from 1 to 3650" {
  with_web_role(() => {
    kill()
    for days in ["0", "3651", "1.5", "7d", "-1", "", "1e1", "0x10", "1_0", "9".repeat(30)] {
      expect (days, start_with(["--silent-after", days])) == (days, [2])
    }

    for days in [1, 3650] {
      expect start_with(["--silent-after", "{days}"]).is_empty()
      due = moment("D1") + 24h * days
      expect_answer("hosts at {due - 1us}", ["web1 web certain"])
      expect_answer("hosts at {due}", ["web1 web certain silent last D1"])
      kill()
    }
  })
}

test "hosts that were switched off stop voting, until they report again" {
  with_server(() => {
    for host in ["lab1", "lab2", "lab3", "lab4", "lab5"] {
      expect_saved(host, 1, "D1", :snapshot("lab"), "ssl=1 root=no")
    }

    for host in ["lab1", "lab2"] { expect_saved(host, 2, "D5", :change, "ssl=2") }
    expect_saved("lab3", 2, "D5", :change, "")
    all_voting = [
      "role lab voters 5 uncertain 0",
      "group lab1 lab2",
      `  differs ssl "2" votes 2/5 normal "1" votes 3/5`,
    ]
    expect_answer("drift lab at D8", all_voting)

    send_sigterm()
    for days in ["0", "3651", "1.5", "7d"] { expect start_with(["--silent-after", days]) == [2] }
    expect start_with(["--silent-after", "7"]).is_empty()
    expect_answer("drift lab at 2026-01-07T23:59:59Z", all_voting)
    lab4 = "lab4 lab certain silent last D1"
    expect_answer("drift lab at D8", [
      "role lab voters 3 uncertain 0 silent 2",
      "abstains {lab4}",
      "abstains lab5 lab certain silent last D1",
      "group lab3",
      `  differs ssl "1" votes 1/3 normal "2" votes 2/3`,
    ])

    expect_answer("unusual lab4 at D8", [lab4])
    expect_answer("settings lab4 at D8", [lab4, `set root "no"`, `set ssl "1"`])
    expect_answer("hosts at D8", [
      "lab1 lab certain",
      "lab2 lab certain",
      "lab3 lab certain",
      lab4,
      "lab5 lab certain silent last D1",
    ])
    expect_answer("history lab4 ssl at D8", [`D1 lab "1"`])

    expect_saved("lab2", 3, "D9", :change, "root=yes")
    expect_answer("unusual lab2 at D9", [
      "lab2 lab certain",
      "role lab voters 3 uncertain 0 silent 2",
      `differs root "yes" votes 1/3 normal "no" votes 2/3 since D9 host-changed`,
    ])

    expect_saved("lab4", 2, "D10", :change, "")
    expect_answer("normal lab at D10", [
      "role lab voters 4 uncertain 0 silent 1",
      `normal root "no" votes 3/4`,
      `split ssl "1" "2" votes 2/4`,
    ])
    expect_answer("unusual lab4 at D9", [lab4])

    expect_saved("lab5", 3, "D11", :change, "")
    expect_answer("drift lab at D9", [
      "role lab voters 3 uncertain 1 silent 1",
      "abstains {lab4}",
      "abstains lab5 lab uncertain missing 2 silent last D1",
      "group lab2",
      `  differs root "yes" votes 1/3 normal "no" votes 2/3`,
      "group lab3",
      `  differs ssl "1" votes 1/3 normal "2" votes 2/3`,
    ])
    expect_answer("unusual lab5 at D11", ["lab5 lab uncertain missing 2"])

    expect_answer("normal lab", ["role lab voters 0 uncertain 1 silent 4"])
    expect_saved("lab1", 3, time.format(Clock.now()), :change, "")
    expect_answer("normal lab", [
      "role lab voters 1 uncertain 1 silent 3",
      `normal root "no" votes 1/1`,
      `normal ssl "2" votes 1/1`,
    ])

    move_clock(24h * 7)
    expect_answer("normal lab", ["role lab voters 0 uncertain 1 silent 4"])
  })
}

// ## Strangers

// Tries both ports without web1's key or a token, and returns everything that comes back.
fn stranger_transcript() -> List<Text> {
  var heard = List<Text>()
  for host in ["web1", "web2"] {
    for rest in [with_dates("1 1/1 D1 snapshot web\nset a 1"), "9 garbled", ""] {
      body = "report {host} {rest}\n"
      zeros = concat(["0".repeat(64), "\n", body])
      for bytes in [
        signed("db1", body),
        signed(host, body)[2..].map(b => b),
        zeros,
        concat([body]),
      ] {
        heard.push(send_datagram("stranger-udp", bytes))
      }
    }
  }

  questions = [
    "hosts",
    "settings web1",
    "history web1 a",
    "normal web",
    "drift web",
    "unusual web1",
    "waivers web",
    `ignore web * "x"`,
    `accept web * a absent "x"`,
    "withdraw 1",
  ]
  for question in questions {
    for opening in [
      "",
      "auth\n",
      "auth web1\n",
      "auth {token[1..]}\n",
      "auth {token}0\n",
      "auth {fleet_secret}\n",
    ] {
      reply = write_bytes("stranger", "{opening}{question}\nauth {token}0\n{question}\n", 5s)
      heard.push("{reply.bytes().utf8_lossy()}{if reply.is_closed() { "closed" } else { "open" }}")
      close("stranger")
    }
  }

  heard
}

test "what a stranger gets back is the same whatever the register holds" {
  var transcripts = List<List<Text>>()
  with_server(() => {
    transcripts.push(stranger_transcript())
    expect_saved("web1", 1, "D1", :snapshot("web"), "a=secret")
    expect_saved("web1", 3, "D2", :change, "b=secret")
    expect_answer(`ignore web a "secret"`, ["waiver 1"])
    before = ask("hosts\nsettings web1\nwaivers web")

    expect write_bytes("signed-in", "auth {token}\n", 1s).bytes() == "ok 0\n"
    transcripts.push(stranger_transcript())
    expect ask("hosts\nsettings web1\nwaivers web") == before
  })

  expect transcripts[0] == transcripts[1]
  expect Set.of(transcripts[0]).keys() == ["", "error denied\nclosed"]
}

test "the shortest datagram gets a shorter reply, even with the longest number in it" {
  with_server(() => {
    host = "h".repeat(each(1, 253))
    for number in [1_000_000_000_000_000_000, 1] {
      bytes = signed(host, "report {host} {number}")
      reply = send_datagram("socket", bytes)
      expect reply == "refused {host} {number} malformed highest 1000000000000000000"
      expect reply.size + 1 < bytes.size
    }
  })
}

// ## Against the model

// Elsewhere the model is compared with tables in memory. Here the rows and their index are on disk,
// and each change has to pass the store's rules.
test "the server's replies match the model, across power losses" (seed: u32) {
  set_time_limit(120s)
  with_server(() => {
    for steps in model.make_steps(seed).chunks_by(step => step is :ask(_, _)) {
      var questions = List<Text>(), replies = List<Text>()
      for step in steps {
        match step {
          :send(host, number, part, reply) => {
            expect send_datagram("hosts", datagram_of(host, number, part)) == reply
          }
          :command(line, reply) => expect ask(line) == reply.join("\n")
          :ask(question, reply) => {
            questions.push(question)
            replies.append(reply)
          }
        }
      }

      if questions.is_empty() { continue }
      power_loss()
      start([])
      expect ask(questions.join("\n")) == replies.join("\n")
    }
  })
}
