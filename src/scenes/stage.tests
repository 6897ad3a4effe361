// What the scenes in this folder share. A scene runs the real main on a simulated network, disk and
// clock.
import time
import server/scenarios { checkpoint, close, start, udp_connect_to, write_bytes }
import /src/helpers { edits_of, fleet_secret, signed }
import /src/main
import /src/report { Edit, Header, Kind, Part, PartNumber }

pub const token = "0123456789abcdef"
pub const bobs_token = "fedcba9876543210"

const addresses: List<Text> = ["--reports", "127.0.0.1:8091", "--admin", "127.0.0.1:8090"]

pub fn with_server(scenario: fn()) {
  secrets: List<Text> = ["ADMIN_TOKENS=ann:{token},bob:{bobs_token}", "FLEET_SECRET={fleet_secret}"]
  scenarios.run(main.main, settings: (addresses + secrets).map(it => it[..]), scenario)
}

// web1 has sent a snapshot in the role web, dated D1.
pub fn with_web_role(scenario: fn()) {
  with_server(() => {
    expect_saved("web1", 1, "D1", :snapshot("web"), "a=1")
    scenario()
  })
}

// Starts a stopped server with these variables, as "NAME=value", or options. Returns the exit
// codes, which are empty if it's running.
pub fn start_with(settings: [Text]) -> List<Int> {
  since = checkpoint()
  start(addresses + settings)
  since.exit_codes()
}

// ## Dates

// D1 stands for the start of 1 January 2026, D2 for the next day, and so on. The server's clock
// starts on 1 March 2027.
pub fn with_dates(line: Str) -> Text {
  line.split(' ')
    .map(word => match word.strip_prefix("D")?.to_int() {
      some(day) => Text("2026-01-{day.zero_pad(2)}T00:00:00Z")
      none => word
    })
    .join(" ")
}

// `date` is a day such as D1, or is in RFC 3339.
pub fn moment(date: Str) -> Moment { time.parse(with_dates(date)) else panic("it's a date") }

// ## Playing a host

// `edits` is as for `edits_of`.
pub fn part_on(
  date: Str,
  kind: Kind,
  edits: Str,
  position: PartNumber = 1,
  part_count: PartNumber = 1,
) -> Part {
  Part { header: Header { time: moment(date), kind, part_count }, position, edits: edits_of(edits) }
}

// With no part, it's signed but malformed.
pub fn datagram_of(host: Str, number: Int, part: Part?) -> List<u8> {
  Part { header, position, edits } = part else return signed(host, "report {host} {number} garbled")
  kind: Text = if header.kind is :snapshot(role) { "snapshot {role}" } else { "change" }
  head = "report {host} {number} {position}/{header.part_count} {time.format(header.time)} {kind}"
  signed(host, "{head}\n{edits.map(it => edit_line(it)).join("")}")
}

fn edit_line(one: Edit) -> Text {
  if one.value is some(value) { "set {one.setting} {value}\n" } else { "unset {one.setting}\n" }
}

// Sends a datagram from the named socket, and returns the reply, or "" if there isn't one.
pub fn send_datagram(socket: Str, bytes: [u8]) -> Text {
  udp_connect_to(socket, 8091)
  write_bytes(socket, bytes, 5s).bytes().utf8_lossy().trim_end()
}

pub fn send(
  host: Str,
  number: Int,
  date: Str,
  kind: Kind,
  edits: Str,
  position: PartNumber = 1,
  part_count: PartNumber = 1,
) -> Text {
  send_datagram(host, datagram_of(host, number, part_on(date, kind, edits, position, part_count)))
}

pub fn expect_saved(
  host: Str,
  number: Int,
  date: Str,
  kind: Kind,
  edits: Str,
  position: PartNumber = 1,
  part_count: PartNumber = 1,
) {
  reply = send(host, number, date, kind, edits, position, part_count)
  expect reply == "saved {host} {number} {position}"
}

// ## Playing an administrator

// Signs in on a new connection, and returns the answers to the lines of `question`.
pub fn ask(question: Str, own_token: Str = token, socket: Str = "admin") -> Text {
  reply =
    write_bytes(socket, "auth {own_token}\n{with_dates(question)}\n", 10s).bytes().utf8_lossy()
  close(socket)
  reply.trim_prefix("ok 0\n").trim_end()
}

pub fn expect_answer(question: Str, lines: [Str]) {
  expect ask(question) == "ok {lines.size}\n{lines.map(line => with_dates(line)).join("\n")}"
}

// Lists a role's waivers, with T for each time that the server's clock gave.
pub fn waivers_of(role: Str, at: Str = "") -> List<Text> {
  lines = ask("waivers {role} {at}").lines()
  expect lines[0] == "ok {lines.size - 1}"
  lines[1..].map(line => {
    line.split(' ').map(word => if word.starts_with("2027-03-01T") { "T" } else { word }).join(" ")
  })
}
